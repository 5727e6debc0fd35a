// The page: a canvas that fills the window, with the beekeeper's controls over it.
import widgets/tooltips
import ./page/bee_card { BeeCard }
import ./page/books { Books }
import ./page/canvas { Canvas }
import ./page/commands
import ./page/focus
import ./page/guide { Guide }
import ./page/hive_card { HiveCard }
import ./page/masthead { Masthead }
import ./page/nameplates { Nameplate }
import ./page/stage
import ./page/toolbar { Toolbar }

view Page() {
  <main class="light" on.keydown={commands.press(event)}>
    <Canvas/>
    if stage.report is some(report) {
      for hive in report.hives { <Nameplate hive={hive}/> }
      <Masthead report={report}/>
      if commands.sheet == :books {
        <Books hives={report.hives} on.close={commands.close_sheet()}/>
      }
      if focus.subject is some(:hive(id)) { <HiveCard hive={report.hives[id]} key={id}/> }
    }
    if focus.followed is some(bee) { <BeeCard bee={bee}/> }
    <Toolbar/>
    if commands.sheet == :guide { <Guide on.close={commands.close_sheet()}/> }
    if stage.has_gpu == false {
      <p class="no-gpu panel">"This page needs WebGPU to draw the bees."</p>
    }
    <tooltips.Tooltips/>
  </main>
}
