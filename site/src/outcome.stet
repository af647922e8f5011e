// The preview of what some moves would do.
import icons { Icon }
import ../../share/preview { Effect }
import ../../share/register { Move }
import ../../share/workaround { Workaround }
import ./workaround_parts { WorkaroundRow }

table heading(effect: Effect) -> (Str, Literal) {
  :raises  => ("Would be needed again", "danger")
  :blocks  => ("Would no longer be ready", "warning")
  :frees   => ("Would be ready to remove", "success")
  :settles => ("Could stay removed", "success")
}

// `children` are what can be done about it.
pub view Outcome(moves: [Move], register: [Workaround], children: view()) {
  live freed = preview.affected(register, moves, :frees).size

  <aside id="preview" class="card stack outcome" aria-label="Preview">
    if moves.is_empty() {
      <div class="empty">
        <Icon name={icons.telescope}/>
        <p>"Pick or type a version to see what it would free, or bring back."</p>
      </div>
    } else {
      <h2 aria-live="polite">
        if @freed == 0 {
          "Frees nothing"
        } else {
          "Frees {@freed.with_noun("workaround", "workarounds")}"
        }
      </h2>
      <div class="row">
        for move in moves key move.library.id {
          is_downgrade = move.direction() is :downgrade
          <span class="badge" class.danger={is_downgrade}>
            "{move.library.name} {move.to}"
            if is_downgrade { " (downgrade)" }
          </span>
        }
      </div>
      for effect in Effect.all {
        (title, tone) = heading(effect)
        <Group title={title} tone={tone} members={preview.affected(register, moves, effect)}/>
      }
      <Group
        title="Would still be needed"
        tone="muted"
        members={preview.still_needed(register, moves)}
      />
      children()
    }
  </aside>
}

view Group(title: Str, tone: Literal, members: [Workaround]) {
  if members.is_empty() { return }

  <section aria-label={title}>
    <h3 class={tone}>"{title} ({members.size})"</h3>
    <ul class="list">
      for workaround in members {
        <WorkaroundRow workaround={workaround} is_preview={true}/>
      }
    </ul>
  </section>
}
