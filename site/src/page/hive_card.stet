// One hive's customs desk: its strength, the keeper's remedies, and its latest arrivals, plotted
// against the line that its guards draw.
import ../life/records { Caller, Check }
import ../rules/garrison { gap_count }
import ../rules/guard { Alertness, full_alert, tolerance }
import ../rules/honey { Load, max_load }
import ../rules/scent { percent }
import ./card { Card }
import ./guide { Swatch }
import ./report { HiveReport }
import ./stage

pub view HiveCard(hive: HiveReport) {
  live sisters = hive.checks.filter(check => check.caller == :sister)
  live robbers = hive.checks.filter(check => check.caller == :robber)

  <Card title="The door at {hive.name}" class="hive-card">
    <dl class="strength">
      <div><dt>"Bees"</dt><dd>"{hive.bees}"</dd></div>
      <div><dt>"Guards"</dt><dd>"{hive.guards}"</dd></div>
      <div><dt>"Open gaps"</dt><dd>"{hive.open_gaps}"</dd></div>
      <div><dt>"In the feeder"</dt><dd>{hive.feeder.with_noun("drop")}</dd></div>
    </dl>
    <Remedies hive={hive}/>
    <h3>"The last 20 seconds"</h3>
    <Arrivals checks={hive.checks} alertness={hive.alertness}/>
    <p class="legend">
      for caller in Caller.all {
        <span><Swatch caller={caller}/>{caller.label}</span>
      }
    </p>
    <dl class="mistakes">
      <div>
        <dt>"Sisters refused"</dt>
        <dd>"{@sisters.count(check => not check.is_admitted)} of {@sisters.size}"</dd>
      </div>
      <div>
        <dt>"Robbers let in"</dt>
        <dd>"{@robbers.count(check => check.is_admitted)} of {@robbers.size}"</dd>
      </div>
      <div><dt>"Alertness"</dt><dd>"{percent_alert(hive.alertness)}%"</dd></div>
    </dl>
    <p class="slips">"Robbers who slipped in unjudged: " <b>"{hive.slips}"</b></p>
  </Card>
}

view Remedies(hive: HiveReport) {
  <div class="remedies">
    <span>"Entrance"</span>
    <div class="segmented" role="group" aria-label="Entrance">
      for open_gaps in 1..=gap_count {
        <button
          aria-label={open_gaps.with_noun("open gap", "open gaps")}
          aria-pressed={hive.open_gaps == open_gaps}
          on.click={stage.order(:set_entrance(hive.id, open_gaps))}
        >
          "{open_gaps}"
        </button>
      }
    </div>
    <button on.click={stage.order(:feed(hive.id))}>"Feed"</button>
  </div>
  <label>
    <span>"Keep the guards at least {percent_alert(hive.least_alertness)}% alert"</span>
    <input
      type="range"
      aria-label="Least alertness"
      min="0"
      max="1000"
      step="50"
      value={hive.least_alertness}
      on.input={stage.order(:keep_alert(hive.id, value))}
    />
  </label>
}

fn percent_alert(alertness: Alertness) -> Int { alertness * 100 / full_alert }

// The plot has room for smells that are up to 70% strange.
fn x_of(strangeness: Int) -> F64 { 16.0 + min(F64(strangeness) / F64(percent), 70.0) * 4.0 }
fn y_of(cargo: Load) -> F64 { 84.0 - F64(cargo) * 6.5 }

// Dots are spread out, so that bees with the same cargo don't hide each other. So many come
// empty-handed that they get a lane of their own, below the rest.
fn dot_y(check: Check) -> F64 {
  spread = F64(check.tick * 7 % 13) / 12.0
  y_of(check.cargo) + (if check.cargo == 0 { 2.0 + spread * 32.0 } else { spread * 5.0 - 2.5 })
}

// The part of the plot that the guards would admit now. Its edge has an upright step for each
// cargo, so that spreading the dots never takes one across it.
fn welcome_area(alertness: Alertness) -> Text {
  var corners: Text = "14,122", bottom = 122.0
  for cargo in 0..=max_load {
    line = x_of(tolerance(cargo, alertness))
    top = if cargo == max_load { 0.0 } else { (y_of(cargo) + y_of(cargo + 1)) / 2.0 }
    corners.add(" {line},{bottom} {line},{top}")
    bottom = top
  }

  corners + " 14,0"
}

// A filled dot was let in, and a hollow one wasn't.
view Arrivals(checks: List<Check>, alertness: Alertness) {
  <svg
    class="arrivals"
    viewBox="0 0 302 136"
    role="img"
    aria-label="The last 20 seconds' judged arrivals, by how strange they smelled and what they carried"
  >
    <rect class="refusing" x="14" y="0" width="288" height="122"/>
    <polygon class="admitting" points={welcome_area(alertness)}/>
    <rect class="empty-handed" x="14" y="82" width="288" height="40"/>
    <text class="zone" x="297" y="93" text-anchor="end">"no cargo"</text>
    <text class="zone" x="19" y="11">"Let in"</text>
    <text class="zone" x="297" y="11" text-anchor="end">"Turned away"</text>
    for index, check in checks key index {
      <circle
        class.is-refused={not check.is_admitted}
        cx={x_of(check.strangeness)}
        cy={dot_y(check)}
        r="2.6"
        fill={check.caller.color}
        stroke={check.caller.color}
      />
    }
    <text x="14" y="133">"smells like family"</text>
    <text x="302" y="133" text-anchor="end">"smells strange →"</text>
    <text transform="translate(9 122) rotate(-90)">"more cargo →"</text>
  </svg>
}
