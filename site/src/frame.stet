// The bar that's along the top of every screen.
import icons { Icon }
import router
import widgets/dialog
import widgets/toasts
import widgets/tooltips

pub view Frame(children: view()) {
  screen = router.segments().join("/")

  <div id="office" class="office light">
    <header>
      <a class="name" href="/"><Icon name={icons.bell}/>"Marking the Morning Register"</a>
      <nav>
        <a href="/" aria-current={if screen == "" { "page" }}>
          "Desk"
        </a>
        <a href="/report" aria-current={if screen == "report" { "page" }}>
          "Report card"
        </a>
        <a href="/rules" aria-current={if screen == "rules" { "page" }}>
          "School rules"
        </a>
      </nav>
    </header>
    children()
    <dialog.ConfirmDialog/>
    <toasts.ToastList/>
    <tooltips.Tooltips/>
  </div>
}
