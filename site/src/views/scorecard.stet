import icons { Icon }
import ../game
import ./tools { Tool }

// How the player stands against a trail puzzle's par.
pub view Scorecard(par: Int) {
  <div class="scorecard">
    <p class="flip-count" role="status">"Flipped {game.flip_count}, par {par}"</p>
    <Tool command={:start_over} class="ghost small"><Icon name={icons.rotate_ccw}/></Tool>
  </div>
}
