// The page: a canvas that fills the window, with the beekeeper's controls over it.
import widgets/tooltips
import ./page/bee_card { BeeCard }
import ./page/canvas { Canvas }
import ./page/focus
import ./page/hive_card { HiveCard }
import ./page/masthead { Masthead }
import ./page/nameplates { Nameplate }
import ./page/stage
import ./page/toolbar { Toolbar }

view Page() {
  <main class="light">
    <Canvas/>
    if stage.report is some(report) {
      for hive in report.hives { <Nameplate hive={hive}/> }
      <Masthead report={report}/>
      if focus.subject is some(:hive(id)) { <HiveCard hive={report.hives[id]} key={id}/> }
    }
    if focus.followed is some(bee) { <BeeCard bee={bee}/> }
    <Toolbar/>
    if stage.has_gpu == false {
      <p class="no-gpu panel">"This page needs WebGPU to draw the bees."</p>
    }
    <tooltips.Tooltips/>
  </main>
}
