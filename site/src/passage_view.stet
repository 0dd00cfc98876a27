// The goals and the plan, over the chart.
import ./game
import ./planning
import ./remarks { day_and_hour }
import ./rules/passage

pub view PassageView() {
  if planning.is_open { <Planner/> }
}

view Planner() {
  <section id="planner" class="passage planner" aria-label="Plan a passage">
    <div class="goals" role="group" aria-label="Goals">
      for index, goal in passage.goals_of(game.voyage) key index {
        <button
          id="goal-{index}"
          class="small"
          aria-pressed={planning.offered?.goal == goal}
          on.click={planning.choose(goal)}
        >
          {remarks.goal_name(goal, game.voyage)}
        </button>
      }
    </div>
    <div class="terms" role="status">
      if planning.offered is some(plan) {
        name = remarks.goal_name(plan.goal, game.voyage)
        if plan.lengths() == 0 {
          <p>"{name}: you're there already."</p>
        } else {
          <p>"{name}: {plan.lengths().with_noun("length", "lengths")}"</p>
          <p>"{day_and_hour(plan.at_best())} at best"</p>
          <p><strong>"{day_and_hour(plan.at_the_latest())} at the latest"</strong></p>
        }
      } else {
        <p>"Choose a goal, or click your track on the chart."</p>
      }
    </div>
    <button on.click={planning.close()}>"Cancel"</button>
  </section>
}
