// The page: a canvas that fills the window, with the beekeeper's controls over it.
import widgets/toasts
import widgets/tooltips
import ./life/apiary { Apiary }
import ./life/hive { Hive }
import ./life/keeper
import ./life/meadow { Meadow }
import ./life/world { World }
import ./page/bee_card { BeeCard }
import ./page/books { Books }
import ./page/canvas { Canvas }
import ./page/commands
import ./page/focus
import ./page/guide { Guide }
import ./page/hive_card { HiveCard }
import ./page/masthead { Masthead }
import ./page/nameplates { Nameplate }
import ./page/stage
import ./page/toolbar { Toolbar }
import ./rules/honey { Ledger }

// The page runs no world but an Apiary's, whose fields it can't write.
claim never uses World.new except [Apiary.new]
claim never uses World.step except [Apiary.new, Apiary.step]
claim never uses keeper.obey except [Apiary.obey]

// Honey moves and alertness changes only in a tick or by an order.
claim never uses Ledger.new except [World.new]
claim never uses Ledger.steal except [World.step]
claim never uses Ledger.gather except [World.step]
claim never uses Ledger.lap_up except [World.step]
claim never uses Ledger.unload except [World.step]
claim never uses Ledger.eat except [World.step]
claim never uses Ledger.draw_syrup except [World.step]
claim never uses Ledger.feed except [keeper.obey]
claim never uses Ledger.spill except [keeper.obey]
claim never uses Ledger.trade_combs except [keeper.obey]
claim never uses Hive.notice_theft except [World.step]
claim never uses Hive.pass_second except [World.step]
claim never uses Hive.keep_alert except [keeper.obey]

// No tick mows the meadow or starts it afresh, so it can't get at a watered patch that way.
claim never uses Meadow.new except [World.new]
claim never uses Meadow.mow except [keeper.obey]

view Page() {
  <main class="light" on.keydown={commands.press(event)}>
    <Canvas/>
    if stage.report is some(report) {
      for hive in report.hives { <Nameplate hive={hive}/> }
      if commands.sheet == :books {
        <Books hives={report.hives} on.close={commands.close_sheet()}/>
      }
    }
    <div class="panels">
      if stage.report is some(report) {
        <Masthead report={report}/>
        if focus.subject is some(:hive(id)) { <HiveCard hive={report.hives[id]} key={id}/> }
      }
      if focus.followed is some(bee) { <BeeCard bee={bee}/> }
      <Toolbar/>
    </div>
    if commands.sheet == :guide { <Guide on.close={commands.close_sheet()}/> }
    if stage.has_gpu == false {
      <p class="no-gpu panel">"This page needs WebGPU to draw the bees."</p>
    }
    <toasts.ToastList/>
    <tooltips.Tooltips/>
  </main>
}
