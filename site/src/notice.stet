// Stet's notice that a save failed. It takes the title's place, since that's the one thing on a
// small screen that the player can do without.
import notices { Notices }
import ./button { Button }

pub view NoticeArea() {
  <Notices status class="notices">
    view show(notice) {
      <span>{notice.text}</span>
      for labeled in notice.choices key labeled.label {
        <Button class="choice" on.press={notice.choose(labeled.choice)}>{labeled.label}</Button>
      }
    }
  </Notices>
}
