// The rounded corners, grouped by radius.
import ../drawing/wording { units_text }
import ../rules/families { Family }
import ../rules/point { to_units }
import ../rules/roundings { Rounding }
import ../state/commands
import ../state/desk
import ../state/loupe

pub view CornerGroups() {
  if desk.survey.families.is_empty() {
    <p class="none muted">"This outline has no rounded corners."</p>
  }
  for i, family in desk.survey.families key i { <Group family={family}/> }
}

view Group(family: Family) {
  live odd_count = family.roundings.count(it => family.is_odd(it))

  <section class="group">
    <h3>
      "Radius {desk.wall.length(family.usual)} "
      <small>"{units_text(to_units(family.usual))} units"</small>
    </h3>
    <p>{summary(family.roundings.size, @odd_count)}</p>
    <div class="corners">
      for i, rounding in family.roundings key i { <Corner rounding={rounding} family={family}/> }
    </div>
  </section>
}

fn summary(count: Int, odd_count: Int) -> Text {
  if count == 1 { return "1 corner, with none like it" }
  if odd_count == 0 { return "{count} corners, all matching" }
  "{count} corners, of which {odd_count} {if odd_count == 1 { "doesn't" } else { "don't" }} match"
}

// An odd corner is drawn over the usual one, so that the difference can be seen.
view Corner(rounding: Rounding, family: Family) {
  live place = desk.survey.middle(desk.survey.region_of(rounding))
  live radius = desk.wall.length(rounding.radius)
  live is_odd = family.is_odd(rounding)

  <button
    class="plain"
    class.mismatch={@is_odd}
    aria-label="Corner of radius {@radius}"
    aria-current={@place == loupe.place}
    on.click={commands.show(@place, kind: if @is_odd { :mismatch } else { none })}
  >
    <svg viewBox="0 0 26 26" aria-hidden="true">
      if @is_odd { <path class="usual" d={corner_path(1.0)}/> }
      <path d={corner_path(F64(rounding.radius) / F64(max(family.usual, 1)))}/>
    </svg>
    if @is_odd { {@radius} }
  </button>
}

fn corner_path(share_of_usual: F64) -> Text {
  radius = min(16.0 * share_of_usual, 22.0).round_to(2)
  "M3 25V{3.0 + radius}a{radius} {radius} 0 0 1 {radius} {-radius}H25"
}
