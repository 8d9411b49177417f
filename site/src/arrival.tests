import ./room { Lantern }
import ./samples { motions }

test "the light's height over the glass never bends more than the search allows for" {
  motion = motions[each(0..motions.size)]
  for tick in 0..1200 by 7 {
    for aim in 0..360 by 45 {
      leg = Leg(Lantern { bearing: 0.0, aim: F64(aim) }, F64(tick))
      for bearing in 0..360 by 30 {
        pivot = leg.start + direction(F64(bearing)) * 79.8
        mirror = Mirror { pivot, reach: 80.0, angle: 0.0, motion }
        heights = [-0.1, 0.0, 0.1].map(offset => sighting(leg, mirror, leg.time + offset).height)
        expect 100.0 * (heights[0] - 2.0 * heights[1] + heights[2]).abs() <= most_bend(mirror)
      }
    }
  }
}
