import icons { Icon }
import uploads
import widgets/tabs
import widgets/toasts
import widgets/tooltips
import ./desk { Opened }
import ./files/notes { clock_note }
import ./viewer { Tab }
import ./views/carpet { Carpet }
import ./views/chillers { Chillers }
import ./views/figures { Figures }
import ./views/guide { Guide }
import ./views/habits { Habits }
import ./views/inspector { Inspector }
import ./views/outages { Outages }
import ./views/stage_form { Draft }
import ./views/staging { StagingView }
import ./views/start_list { StartList }
import ./views/summary { Summary }
import ./views/thresholds { Thresholds, Trial }
import ./views/timeline { Timeline }

view Page() {
  var is_guide_open = false

  <uploads.DropZone class="page" on.files={open_first(value)}>
    <header class="masthead">
      <h1><img src="/icon.svg" alt="" width="20" height="20"/>"One Chiller Too Many"</h1>
      <p role="status" class="working">
        if desk.handle.running { <span class="spinner"></span>"Working through the readings…" }
      </p>
      <div class="row">
        <button class="ghost" on.click={@is_guide_open = true}>"How it works"</button>
        if desk.opened?.source is some(:file(_)) {
          <button class="ghost" on.click={desk.handle(:sample)}>"Close this log"</button>
        }
        <uploads.FileButton class="primary" multiple={false} on.files={open_first(value)}>
          <Icon name={icons.folder_open}/>"Open your log"
        </uploads.FileButton>
      </div>
    </header>
    <main>
      if desk.problem is some(problem) {
        <div class="alert danger problem" role="alert">
          <p>{problem}</p>
          <button class="small" on.click={@is_guide_open = true}>"See the format"</button>
          <button class="small ghost" on.click={desk.dismiss_problem()}>"Dismiss"</button>
        </div>
      }
      if desk.opened is some(opened) { <Workbench key={opened.number} opened={opened}/> }
    </main>
    if @is_guide_open { <Guide on.close={@is_guide_open = false}/> }
    <toasts.ToastList/>
    <tooltips.Tooltips/>
  </uploads.DropZone>
}

fn open_first(files: [File]) {
  if files.first() is some(file) { desk.handle(:file(file)) }
}

view Workbench(opened: Opened) {
  // They're kept here so that they outlast a look at another view.
  var trial: Trial? = none
  var draft = Draft {}

  study = opened.study

  <Summary opened={opened}/>
  <tabs.Tabs
    id="views"
    aria-label="Views"
    items={Tab.all}
    selected={viewer.tab}
    on.select={viewer.select_tab(value)}
  >
    view label(tab) { "{tab.label}" }
  </tabs.Tabs>
  <tabs.Panel id="views" class="tab-panel">
    match viewer.tab {
      :timeline => {
        <Carpet study={study}/>
        <div class="with-aside">
          <Timeline study={study}/>
          <Inspector study={study}/>
        </div>
        <Habits study={study}/>
      }
      :chillers => <Chillers study={study}/>
      :thresholds => <Thresholds study={study} trial={edit @trial}/>
      :starts => <StartList study={study}/>
      :staging => <StagingView study={study} draft={edit @draft}/>
      :plant => {}
    }
    // These forms are only hidden, so that they keep what's been typed in them.
    <div class="halves" hidden={viewer.tab != :plant}>
      <Figures settings={study.settings} names={study.log.chillers.map(chiller => chiller.name)}/>
      <Outages study={study} clock_note={clock_note(opened.notes)}/>
    </div>
  </tabs.Panel>
}
