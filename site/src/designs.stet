// The rooms that were laid out in advance, each with a firing and a notch that should solve it.
import ./clockwork { Mirror, Motion, Notch }
import ./geometry { Circle, Vector }
import ./room { Lantern, Room }
import ./tested_room { Firing }

pub data Design { title: Text, advice: Text, room: Room, firing: Firing, notch: Notch = 0 }

fn mirror(x: F64, y: F64, reach: F64, angle: F64, motion: Motion) -> Mirror {
  Mirror { pivot: Vector(x, y), reach, angle, motion }
}

fn brass(x: F64, y: F64, reach: F64, angle: F64, motion: Motion) -> Mirror {
  Mirror { pivot: Vector(x, y), reach, angle, motion, is_brass: true }
}

fn circle(x: F64, y: F64, radius: F64) -> Circle { Circle { center: Vector(x, y), radius } }

pub const designs: List<Design> = [
  Design {
    title: "The First Mirror",
    advice: "The mirror will have turned by the time your light gets there. Fire before it looks right.",
    room: Room {
      lantern: Lantern { bearing: 195.0, aim: 30.0 },
      mirrors: [mirror(24.0, 108.0, reach: 84.0, angle: 76.0, motion: :wheel(1))],
      ruby: circle(130.0, -32.0, radius: 52.0),
      capacity: 65,
    },
    firing: Firing { from: 298, to: 411 },
  },
  Design {
    title: "The Pendulum",
    advice: "A pendulum lingers at the end of its swing. Be there when it does.",
    room: Room {
      lantern: Lantern { bearing: 125.0, aim: -34.0 },
      mirrors: [mirror(201.0, 16.0, reach: 70.0, angle: 62.0, motion: :pendulum(28.0, 2))],
      onyxes: [circle(20.0, -215.0, radius: 30.0), circle(-105.0, -25.0, radius: 38.0)],
      ruby: circle(-100.0, -157.0, radius: 38.0),
      capacity: 75,
    },
    firing: Firing { from: 368, to: 496 },
  },
  Design {
    title: "The Ratchet",
    advice: "It rests, and then it jumps. Only one of its rests looks between the onyxes.",
    room: Room {
      lantern: Lantern { bearing: 225.0, aim: 71.0 },
      mirrors: [mirror(-89.0, 185.0, reach: 70.0, angle: 100.0, motion: :ratchet(7))],
      onyxes: [
        circle(95.0, -15.0, radius: 32.0),
        circle(165.0, 150.0, radius: 32.0),
        circle(-30.0, -130.0, radius: 24.0),
      ],
      ruby: circle(222.0, 43.0, radius: 34.0),
      capacity: 90,
    },
    firing: Firing { from: 378, to: 527 },
  },
  Design {
    title: "The Gathering",
    advice: "What one wheel fans out, another can gather up again.",
    room: Room {
      lantern: Lantern { bearing: 160.0, aim: -3.0 },
      mirrors: [
        mirror(166.0, 59.0, reach: 80.0, angle: 149.0, motion: :wheel(1)),
        mirror(-30.0, 189.0, reach: 80.0, angle: 92.0, motion: :wheel(1)),
      ],
      ruby: circle(121.0, -228.0, radius: 38.0),
      capacity: 75,
    },
    firing: Firing { from: 313, to: 441 },
  },
  Design {
    title: "Three Turnstiles",
    advice: "The ruby is straight ahead. For once, the trick is to touch nothing.",
    room: Room {
      lantern: Lantern { bearing: 180.0, aim: 0.0 },
      mirrors: [
        mirror(-160.0, -30.0, reach: 62.0, angle: 86.0, motion: :wheel(1)),
        mirror(-10.0, 38.0, reach: 62.0, angle: 40.0, motion: :wheel(-2)),
        mirror(140.0, -42.0, reach: 62.0, angle: 163.0, motion: :wheel(3)),
      ],
      onyxes: [circle(60.0, -190.0, radius: 34.0), circle(-70.0, 200.0, radius: 34.0)],
      ruby: circle(282.0, 0.0, radius: 38.0),
      capacity: 75,
    },
    firing: Firing { from: 460, to: 584 },
  },
  Design {
    title: "The Fan",
    advice: "Spread the ribbon over the pendulum, and let its swing fold the fan shut.",
    room: Room {
      lantern: Lantern { bearing: 60.0, aim: -128.0 },
      mirrors: [
        mirror(-50.0, -78.0, reach: 74.0, angle: 96.0, motion: :wheel(-1)),
        mirror(-114.0, 199.0, reach: 74.0, angle: 20.0, motion: :pendulum(22.0, 2)),
      ],
      onyxes: [circle(170.0, -40.0, radius: 36.0)],
      ruby: circle(81.0, -266.0, radius: 34.0),
      capacity: 70,
    },
    firing: Firing { from: 410, to: 520 },
  },
  Design {
    title: "Two Roads",
    advice: "Light that slips past the second mirror may yet be saved by the third.",
    room: Room {
      lantern: Lantern { bearing: 205.0, aim: 56.0 },
      mirrors: [
        mirror(-2.0, 229.0, reach: 66.0, angle: 164.0, motion: :pendulum(18.0, 2)),
        mirror(-9.0, 37.0, reach: 66.0, angle: 39.0, motion: :wheel(1)),
        mirror(96.0, -128.0, reach: 66.0, angle: 144.0, motion: :wheel(-1)),
      ],
      onyxes: [circle(-60.0, -170.0, radius: 34.0)],
      ruby: circle(237.0, 162.0, radius: 38.0),
      capacity: 75,
    },
    firing: Firing { from: 256, to: 368 },
  },
  Design {
    title: "The Escapement",
    advice: "Go round the onyx while both ratchets are holding their breath.",
    room: Room {
      lantern: Lantern { bearing: 320.0, aim: 169.0 },
      mirrors: [
        mirror(-158.0, -140.0, reach: 66.0, angle: 62.0, motion: :ratchet(-8)),
        mirror(-146.0, 211.0, reach: 66.0, angle: 74.0, motion: :ratchet(6)),
      ],
      onyxes: [circle(50.0, 30.0, radius: 48.0)],
      ruby: circle(213.0, 202.0, radius: 32.0),
      capacity: 60,
    },
    firing: Firing { from: 493, to: 584 },
  },
  Design {
    title: "Second Glance",
    advice: "Send the light away, and catch it on the same mirror as it comes back.",
    room: Room {
      lantern: Lantern { bearing: 100.0, aim: -78.0 },
      mirrors: [
        mirror(-34.0, 69.0, reach: 80.0, angle: 49.0, motion: :wheel(1)),
        mirror(213.0, -88.0, reach: 80.0, angle: 45.0, motion: :pendulum(24.0, 2)),
      ],
      onyxes: [circle(0.0, -170.0, radius: 40.0)],
      ruby: circle(-252.0, -94.0, radius: 36.0),
      capacity: 55,
    },
    firing: Firing { from: 282, to: 363 },
  },
  Design {
    title: "The Gear Train",
    advice: "Three wheels, and one moment in which they all agree.",
    room: Room {
      lantern: Lantern { bearing: 0.0, aim: 152.0 },
      mirrors: [
        mirror(-88.0, 201.0, reach: 68.0, angle: 138.0, motion: :wheel(-1)),
        mirror(-165.0, 17.0, reach: 68.0, angle: 47.0, motion: :wheel(-2)),
        mirror(56.0, 38.0, reach: 68.0, angle: 135.0, motion: :wheel(-1)),
      ],
      onyxes: [circle(-90.0, -170.0, radius: 36.0)],
      ruby: circle(162.0, -170.0, radius: 34.0),
      capacity: 60,
    },
    firing: Firing { from: 469, to: 558 },
  },
  Design {
    title: "The Seed Ruby",
    advice: "The smallest stone in the shop, at the end of a zigzag.",
    room: Room {
      lantern: Lantern { bearing: 250.0, aim: 102.0 },
      mirrors: [
        mirror(-184.0, 58.0, reach: 60.0, angle: 55.0, motion: :pendulum(20.0, 3)),
        mirror(39.0, 243.0, reach: 60.0, angle: 60.0, motion: :ratchet(9)),
        mirror(59.0, -75.0, reach: 60.0, angle: 106.0, motion: :wheel(-1)),
      ],
      onyxes: [circle(-85.0, 48.0, radius: 26.0)],
      ruby: circle(214.0, 54.0, radius: 26.0),
      capacity: 50,
    },
    firing: Firing { from: 191, to: 265 },
  },
  Design {
    title: "Grand Complication",
    advice: "Five mirrors. Your light will be out for a whole turn of the hand.",
    room: Room {
      lantern: Lantern { bearing: 150.0, aim: -46.0 },
      mirrors: [
        mirror(-126.0, 20.0, reach: 58.0, angle: 20.0, motion: :wheel(1)),
        mirror(-195.0, -160.0, reach: 58.0, angle: 120.0, motion: :pendulum(20.0, 2)),
        mirror(140.0, -70.0, reach: 58.0, angle: 71.0, motion: :ratchet(-6)),
        mirror(80.0, -245.0, reach: 58.0, angle: 151.0, motion: :wheel(-1)),
        mirror(-37.0, 194.0, reach: 58.0, angle: 31.0, motion: :pendulum(16.0, 3)),
      ],
      ruby: circle(280.0, 40.0, radius: 36.0),
      capacity: 55,
    },
    firing: Firing { from: 344, to: 424 },
  },
  Design {
    title: "The Winding Key",
    advice: "The brass mirror is yours to set. Turn it until it could send light to the ruby.",
    room: Room {
      lantern: Lantern { bearing: 180.0, aim: 0.0 },
      mirrors: [brass(0.0, 10.0, reach: 70.0, angle: 90.0, motion: :pendulum(12.0, 1))],
      ruby: circle(90.0, -240.0, radius: 36.0),
      capacity: 70,
    },
    firing: Firing { from: 420, to: 550 },
    notch: 4,
  },
  Design {
    title: "The Periscope",
    advice: "The onyx stands between the brass and the ruby. Aim for the other mirror.",
    room: Room {
      lantern: Lantern { bearing: 295.0, aim: 139.0 },
      mirrors: [
        brass(-37.0, -130.0, reach: 72.0, angle: 131.0, motion: :pendulum(8.0, 1)),
        mirror(212.0, 141.0, reach: 72.0, angle: 104.0, motion: :pendulum(14.0, 1)),
      ],
      onyxes: [circle(-13.0, 22.0, radius: 34.0)],
      ruby: circle(23.0, 257.0, radius: 38.0),
      capacity: 80,
    },
    firing: Firing { from: 190, to: 313 },
    notch: 9,
  },
  Design {
    title: "Second Hand",
    advice: "The brass can only pass on what the ratchet hands it. Wait for the right rest.",
    room: Room {
      lantern: Lantern { bearing: 35.0, aim: 221.0 },
      mirrors: [
        mirror(-90.0, -137.0, reach: 70.0, angle: 23.0, motion: :ratchet(6)),
        brass(-224.0, 68.0, reach: 70.0, angle: 5.0, motion: :pendulum(8.0, 2)),
      ],
      onyxes: [circle(-43.0, 86.0, radius: 42.0)],
      ruby: circle(-14.0, 222.0, radius: 36.0),
      capacity: 75,
    },
    firing: Firing { from: 701, to: 815 },
    notch: 5,
  },
  Design {
    title: "The Detour",
    advice: "There are two mirrors to aim at, and only one of them leads anywhere.",
    room: Room {
      lantern: Lantern { bearing: 205.0, aim: 53.0 },
      mirrors: [
        brass(-120.0, 88.0, reach: 68.0, angle: 83.0, motion: :pendulum(6.0, 2)),
        mirror(233.0, -118.0, reach: 68.0, angle: 81.0, motion: :wheel(1)),
        mirror(67.0, 239.0, reach: 68.0, angle: 5.0, motion: :pendulum(18.0, 2)),
      ],
      onyxes: [circle(-53.0, -86.0, radius: 42.0)],
      ruby: circle(-2.0, -216.0, radius: 34.0),
      capacity: 60,
    },
    firing: Firing { from: 433, to: 525 },
    notch: 7,
  },
  Design {
    title: "The Go-Between",
    advice: "Work forward from the lantern and back from the ruby. The brass joins the two.",
    room: Room {
      lantern: Lantern { bearing: 355.0, aim: 158.0 },
      mirrors: [
        mirror(-164.0, 156.0, reach: 66.0, angle: 108.0, motion: :wheel(-1)),
        brass(40.0, 215.0, reach: 66.0, angle: 104.0, motion: :pendulum(10.0, 2)),
        mirror(139.0, -150.0, reach: 66.0, angle: 169.0, motion: :ratchet(8)),
      ],
      onyxes: [circle(-24.0, 48.0, radius: 38.0), circle(-132.0, -59.0, radius: 26.0)],
      ruby: circle(-112.0, -184.0, radius: 32.0),
      capacity: 55,
    },
    firing: Firing { from: 948, to: 1029 },
    notch: 3,
  },
  Design {
    title: "The Master Key",
    advice: "Only one notch will do, and your light meets two other mirrors before the brass.",
    room: Room {
      lantern: Lantern { bearing: 350.0, aim: 190.0 },
      mirrors: [
        mirror(-196.0, -147.0, reach: 62.0, angle: 158.0, motion: :wheel(1)),
        mirror(-53.0, 115.0, reach: 62.0, angle: 131.0, motion: :pendulum(16.0, 2)),
        brass(-238.0, 54.0, reach: 62.0, angle: 132.0, motion: :pendulum(8.0, 1)),
        mirror(81.0, -262.0, reach: 62.0, angle: 79.0, motion: :ratchet(-6)),
      ],
      onyxes: [circle(216.0, 126.0, radius: 36.0), circle(76.0, 87.0, radius: 31.0)],
      ruby: circle(139.0, 150.0, radius: 30.0),
      capacity: 52,
    },
    firing: Firing { from: 587, to: 661 },
    notch: 8,
  },
]
