// The goals and the plan, and then the promise while the passage lasts.
import ./game
import ./planning
import ./remarks { day_and_hour }
import ./rules/passage
import ./rules/plan { Plan }
import ./rules/tide

pub view PassageView() {
  if planning.is_open { <Planner/> }
  if game.helm.guide is :passage(under_way) { <Promise plan={under_way.plan}/> }
}

view Planner() {
  <section id="planner" class="passage planner" aria-label="Plan a passage">
    <div class="goals" role="group" aria-label="Goals">
      for index, goal in passage.goals_of(game.voyage) key index {
        <button
          id="goal-{index}"
          class="small"
          aria-pressed={planning.offered?.goal == goal}
          on.click={planning.choose(goal)}
        >
          {remarks.goal_name(goal, game.voyage)}
        </button>
      }
    </div>
    <div class="terms" role="status">
      if planning.offered is some(plan) {
        name = remarks.goal_name(plan.goal, game.voyage)
        if plan.lengths() == 0 {
          <p>"{name}: you're there already."</p>
        } else {
          <p>"{name}: {plan.lengths().with_noun("length", "lengths")}"</p>
          <p>"{day_and_hour(plan.at_best())} at best"</p>
          <p><strong>"{day_and_hour(plan.at_the_latest())} at the latest"</strong></p>
        }
      } else {
        <p>"Choose a goal, or click your track on the chart."</p>
      }
    </div>
    <button
      class="primary"
      disabled={planning.offered?.lengths() is none | some(0)}
      on.click={planning.go()}
    >
      "Go"
    </button>
    <button on.click={planning.close()}>"Cancel"</button>
  </section>
}

view Promise(plan: Plan) {
  <section class="passage promise" aria-label="The passage">
    <div class="terms" role="status">
      <p>
        "{remarks.goal_name(plan.goal, game.voyage)}: "
        <strong>"{day_and_hour(plan.at_the_latest())} at the latest"</strong>
      </p>
      if game.helm.next_step(game.voyage) is some(:wait(until)) {
        <p>"Waiting for the tide until {tide.clock(until)}"</p>
      } else {
        <p>"Under way"</p>
      }
    </div>
    <button on.click={game.end_passage()}>"Stop"</button>
  </section>
}
