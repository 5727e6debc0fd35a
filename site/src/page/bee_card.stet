// The bee that the viewer is following, and how she measures up at the door ahead of her.
import ../rules/scent { Note, Scent, Share, percent }
import ./card { Card }
import ./portrait { Portrait }

pub view BeeCard(bee: Portrait) {
  live when = if bee.is_thrown_out { " on her next try" } else { "" }

  <Card title="A bee from {bee.home}" class="bee-card">
    <p class="doing">"{bee.doing}, with {bee.cargo.with_noun("drop", "drops")}."</p>
    <ScentBar label="Her scent" smell={bee.scent}/>
    <ScentBar label="{bee.door}'s family smell" smell={bee.family}/>
    <p class="prospect">
      if bee.is_thrown_out { "The scuffle has changed her scent. " }
      "She smells {bee.percent_strange}% strange there, and the guards allow "
      "{in_exact_percent(bee.allowed)}%. "
      <strong>
        if bee.would_pass {
          "She'd be let in{@when}."
        } else if bee.might_slip_in {
          "But she might slip in{@when}, by a gap with no guard."
        } else {
          "She'd be turned away{@when}."
        }
      </strong>
    </p>
  </Card>
}

fn in_whole_percent(share: Share) -> Text { (F64(share) / F64(percent)).to_fixed(0) }

// This has as many decimals as it needs, and none for a whole percent.
fn in_exact_percent(share: Share) -> Text { "{F64(share) / F64(percent)}" }

view ScentBar(label: Str, smell: Scent) {
  <div>
    <small>{label}</small>
    <div class="scent">
      for note in Note.all {
        tip = "{note.label}: {in_whole_percent(smell.share(note))}%"
        <span
          role="img"
          tabindex="0"
          aria-label={tip}
          data-tip={tip}
          style.width="{F64(smell.share(note)) / F64(percent)}%"
          style.background-color={note.color}
        ></span>
      }
    </div>
  </div>
}
