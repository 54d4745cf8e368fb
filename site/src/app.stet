import icons { Icon }
import widgets/dialog
import widgets/toasts
import ./job/job { Job }
import ./state
import ./views/paste { PasteScreen }

view Page() {
  <div class="app">
    <header class="top">
      <h1><img src="/icon.svg" alt="" width="30" height="30"/>"Cables Against the Plan"</h1>
      <div class="row">
        <button class="ghost" on.click={_ = await state.start_over(Job.example())}>
          <Icon name={icons.flask_conical}/>"Load the example"
        </button>
        <button on.click={_ = await state.start_over(Job())}>
          <Icon name={icons.plus}/>"New job"
        </button>
      </div>
    </header>
    <main><PasteScreen/></main>
    <dialog.ConfirmDialog/>
    <toasts.ToastList/>
  </div>
}
