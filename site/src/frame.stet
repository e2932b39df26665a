// The bar that's along the top of every screen.
import icons { Icon }
import router
import widgets/dialog
import widgets/toasts
import widgets/tooltips

pub view Frame(children: view()) {
  screen = router.segments().join("/")

  // On the desk, a link to it draws nothing new, so it would keep the focus and swallow the keys.
  fn return_to_desk() {
    if router.segments().is_empty() { Window.focus("desk") }
  }

  <div id="office" class="office light">
    <header>
      <a class="name" href="/" on.click={return_to_desk()}>
        <Icon name={icons.bell}/>"Marking the Morning Register"
      </a>
      <nav>
        <a href="/" aria-current={if screen == "" { "page" }} on.click={return_to_desk()}>
          "Desk"
        </a>
        <a href="/report" aria-current={if screen == "report" { "page" }}>
          "Report card"
        </a>
        <a href="/rules" aria-current={if screen == "rules" { "page" }}>
          "School rules"
        </a>
      </nav>
    </header>
    children()
    <dialog.ConfirmDialog/>
    <toasts.ToastList class="notices"/>
    <tooltips.Tooltips/>
  </div>
}
