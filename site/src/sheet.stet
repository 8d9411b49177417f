// The frame that the tray and the help share.
import icons { Icon }
import widgets/dialog { Dialog }
import ./button { Button }

// Escape and a click outside close it too.
pub view Sheet(title: Str, on.close, children: view(), ...dialog) {
  <Dialog aria-label={title} on.close={on.close()} ...>
    <header>
      <h2>{title}</h2>
      <Button raises_shield aria-label="Close" on.press={on.close()}><Icon name={icons.x}/></Button>
    </header>
    children()
  </Dialog>
}
