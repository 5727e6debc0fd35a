// Each hive's name and store of honey, which are kept over its gable as the camera moves.
import shading { vec2 }
import ../life/layout
import ./focus
import ./report { HiveReport }
import ./sight

// In pixels. The total is set at 0.82 of this, which is just over 9.
const least_type_size = 11.0

pub view Nameplate(hive: HiveReport) {
  live at = sight.camera.to_window(layout.door(hive.id) + vec2(0, -214))
  live gable_type_size = F64(sight.camera.scale()) * 16.0

  <button
    class="plain nameplate"
    class.outgrown={@gable_type_size < least_type_size}
    aria-label="Look at {hive.name}"
    aria-pressed={focus.subject == focus.Subject.hive(hive.id)}
    on.click={focus.look_at(:hive(hive.id))}
    style.left="{F64(@at.x)}px"
    style.top="{F64(@at.y)}px"
    style.font-size="{max(@gable_type_size, least_type_size)}px"
  >
    <b>{hive.name}</b>
    <span>{hive.honey.with_noun("drop")}</span>
  </button>
}
