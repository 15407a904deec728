import icons { Icon }
import widgets/dialog

pub view Popup(title: Str, is_wide: Bool = false, on.close, children: view()) {
  <dialog.Dialog
    class={if is_wide { "popup broad" } else { "popup" }}
    aria-label={title}
    on.close={on.close()}
  >
    <div class="contents">
      <header>
        <h2>{title}</h2>
        <button class="ghost icon" aria-label="Close" on.click={on.close()}>
          <Icon name={icons.x}/>
        </button>
      </header>
      children()
    </div>
  </dialog.Dialog>
}
