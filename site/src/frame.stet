// The bar that's along the top of every screen.
import icons { Icon }
import widgets/toasts
import widgets/tooltips

pub view Frame(children: view()) {
  <div class="office light">
    <header>
      <a class="name" href="/"><Icon name={icons.bell}/>"Marking the Morning Register"</a>
    </header>
    children()
    <toasts.ToastList/>
    <tooltips.Tooltips/>
  </div>
}
