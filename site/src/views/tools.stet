import icons { Icon }
import ../commands { Command }
import ../game
import ../player
import ../words

// What can be done to the selected tile.
pub view TileTools() {
  <div
    class="tools color-{game.selected}"
    role="group"
    aria-label="Tools for the {words.tile_name(game.selected)}"
  >
    <span class="chosen">{words.tile_name(game.selected)}</span>
    <Tool command={:backward} class="flip"><Icon name={icons.flip_vertical_2}/></Tool>
    <Tool command={:upside_down} class="flip"><Icon name={icons.flip_horizontal_2}/></Tool>
    <Tool command={:higher}><Icon name={icons.arrow_up}/></Tool>
    <Tool command={:lower}><Icon name={icons.arrow_down}/></Tool>
    <IconTool command={:earlier}><Icon name={icons.arrow_left}/></IconTool>
    <IconTool command={:later}><Icon name={icons.arrow_right}/></IconTool>

    // One button does both jobs, so that it keeps the focus.
    is_laid = game.selected_piece.spot is not none
    <Tool command={if is_laid { :take_back } else { :lay_down }} class="place">
      <Icon name={if is_laid { icons.arrow_down_to_line } else { icons.arrow_up_from_line }}/>
    </Tool>
  </div>
}

// What can be done to the whole board.
pub view BoardTools() {
  <div class="board-tools" role="group" aria-label="Tools for the board">
    <IconTool command={:undo} class="ghost"><Icon name={icons.undo_2}/></IconTool>
    <IconTool command={:redo} class="ghost"><Icon name={icons.redo_2}/></IconTool>
    <IconTool command={:clear} class="ghost"><Icon name={icons.eraser}/></IconTool>
    <IconTool command={:mute} class="ghost" aria-pressed={player.is_muted}>
      <Icon name={if player.is_muted { icons.volume_x } else { icons.volume_2 }}/>
    </IconTool>
    <Tool command={:hint} class="ghost"><Icon name={icons.lightbulb}/></Tool>
    <button class="primary play" on.click={commands.run(:play)}>
      <Icon name={if player.is_looping { icons.square } else { icons.play }}/>
      if player.is_looping { "Stop" } else { "Play" }
    </button>
  </div>
}

pub view Tool(command: Command, children: view(), ...button) {
  <button disabled={not commands.is_available(command)} on.click={commands.run(command)} ...>
    children()
    {command.label}
  </button>
}

view IconTool(command: Command, children: view(), ...button) {
  <button
    class="icon"
    aria-label={command.label}
    data-tip={command.label}
    disabled={not commands.is_available(command)}
    on.click={commands.run(command)}
    ...
  >
    children()
  </button>
}
