import icons { Icon }
import widgets/tabs
import widgets/toasts
import widgets/tooltips
import ./desk
import ./history
import ./this_tab { Stage }
import ./views/arrival { Arrival }
import ./views/choose { Choose }
import ./views/replacing { ReplaceDialog }
import ./views/results { Results }
import ./views/set_up { SetUp }
import ./views/share { ShareDialog }
import ./views/weigh { Weigh }
import ./views/welcome { ExampleNotice }

view Page() {
  var is_sharing = false

  <div class="page">
    <header class="top" id="top">
      <span class="name"><img src="/icon.svg" alt="" width="34" height="34"/>"Seesaw"</span>
      <tabs.Tabs
        id="stages"
        aria-label="Stages"
        items={Stage.all}
        selected={this_tab.stage}
        on.select={this_tab.go_to(value)}
      >
        view label(stage) { {stage.label} }
      </tabs.Tabs>
      <div class="tools">
        <button
          class="ghost icon"
          aria-label="Undo"
          data-tip="Undo"
          disabled={not history.can_undo}
          on.click={history.step_back()}
        >
          <Icon name={icons.undo_2}/>
        </button>
        <button
          class="ghost icon"
          aria-label="Redo"
          data-tip="Redo"
          disabled={not history.can_redo}
          on.click={history.step_forward()}
        >
          <Icon name={icons.redo_2}/>
        </button>
        <button class="ghost" disabled={not desk.decision.is_ready()} on.click={@is_sharing = true}>
          <Icon name={icons.link}/>"Share"
        </button>
      </div>
    </header>
    <main class="screen">
      if desk.is_unreadable {
        <p class="alert warning">
          "The decision that was saved here can't be read, so this is a new one."
        </p>
      }
      // It goes at the first edit, so above a field it would pull the page from under a click.
      if desk.is_example and this_tab.stage is :weigh | :results { <ExampleNotice/> }
      <tabs.Panel id="stages">
        match this_tab.stage {
          :set_up => <SetUp/>
          :choose => <Choose/>
          _ if not desk.decision.is_ready() => <NotReady/>
          :weigh => <Weigh/>
          :results => <Results/>
        }
      </tabs.Panel>
    </main>
    if @is_sharing { <ShareDialog member="" on.close={@is_sharing = false}/> }
    <Arrival/>
    <ReplaceDialog/>
    <toasts.ToastList/>
    <tooltips.Tooltips/>
  </div>
}

view NotReady() {
  <section class="card empty">
    <h1>"Nothing to weigh yet"</h1>
    <p>"A decision needs at least two priorities and one member."</p>
    <button class="primary" on.click={this_tab.go_to(:set_up)}>"Set it up"</button>
  </section>
}
