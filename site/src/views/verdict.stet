// The rules in words, and what's still wrong with the tune.
import icons { Icon }
import ../game
import ../player
import ../puzzle/rules { Complaint }
import ../words
import ./finale { Congratulations }

pub view Verdict() {
  <section
    class="panel verdict-panel"
    class.accepted={game.is_accepted}
    aria-label="How it's going"
  >
    <p class="summary" role="status">
      {words.summary(rules.empty_beats(game.board), game.complaints.size)}
    </p>
    if game.is_accepted { <Congratulations/> }
    if not game.complaints.is_empty() {
      <ul class="complaints">
        for complaint in game.complaints key complaint {
          <li><ComplaintButton complaint={complaint}/></li>
        }
      </ul>
      <p class="more-below" aria-hidden="true">"More below"<Icon name={icons.arrow_down}/></p>
    }
  </section>
}

view ComplaintButton(complaint: Complaint) {
  fn point_out() {
    game.select_at(complaint.beat)
    player.play_around(complaint.beat)
  }

  <button class="plain complaint" on.click={point_out()}>
    <span class="number-badge broken" aria-hidden="true">"{complaint.rule.number}"</span>
    <span>
      <strong>{words.complaint_heading(game.rulebook.meter, complaint)}</strong>
      <small>{words.complaint_detail(game.board, complaint)}</small>
    </span>
  </button>
}

pub view RuleList() {
  <section class="panel rules-panel" aria-label="The rules">
    <h3>"Fill every bar, and keep these rules"</h3>
    <ol class="rules">
      for rule in game.rulebook.rules() {
        <li>
          <span class="number-badge" class.broken={game.complaints.any(it => it.rule == rule)}>
            "{rule.number}"
          </span>
          <span>
            <strong>{rule.title}</strong>
            <small>{words.statement(game.rulebook, rule)}</small>
          </span>
        </li>
      }
    </ol>
  </section>
}
