// The panel for the selected room.
import icons { Icon }
import widgets/toasts
import ../rules/grid { Side }
import ../rules/house { Room }
import ../rules/parts { RoomKind }
import ../state/editor
import ../state/project
import ../state/scene
import ../words
import ./balance { Balance }
import ./inspector { Inspector }
import ./room_help { HelpOffers, RoomHelp }

fn describe(index: Size, name: Str, kind: RoomKind) {
  project.change(it => it.house.describe_room(index, name, kind))
}

fn choose_privacy(index: Size, side: Side, is_private: Bool) {
  project.change(it => it.house.set_private(index, side, is_private))
}

fn resize(index: Size, width: Int, depth: Int) {
  rect = project.plan.house.rooms[index].rect
  if rect.resized(width, depth) is some(next) {
    editor.reshape(index, next)
  } else {
    toasts.show("A room has to be at least 1 m across, and stay on the grid.", kind: :warning)
  }
}

// Its fields need no `typing.put_back`, since Escape closes the panel and drops what's typed in it.
pub view RoomEditor(index: Size) {
  room = scene.plan.house.rooms[index]

  <Inspector
    title={words.room_name(scene.plan.house, index)}
    detail="{room.rect.width()} m by {room.rect.depth()} m"
    removal="Remove this room"
  >
    <Balance room={index}/>
    <HelpOffers room={index}/>
    <RoomHelp/>
    <div class="pairs">
      <label>
        "Room name"
        <input maxlength="30" value={room.name} on.change={describe(index, value, room.kind)}/>
      </label>
      <label>
        "Used as"
        <select value={room.kind} on.change={describe(index, room.name, value)}>
          for kind in RoomKind.all { <option value={kind.name}>{kind.label}</option> }
        </select>
      </label>
    </div>
    <fieldset>
      <legend>"Walls. No opening is ever suggested for a private one."</legend>
      for side in Side.all { <WallRow index={index} room={room} side={side}/> }
    </fieldset>
    <div class="pairs">
      <label>
        "Width in metres"
        <input
          type="number"
          value={room.rect.width()}
          on.change={resize(index, value, room.rect.depth())}
        />
      </label>
      <label>
        "Depth in metres"
        <input
          type="number"
          value={room.rect.depth()}
          on.change={resize(index, room.rect.width(), value)}
        />
      </label>
    </div>
  </Inspector>
}

view WallRow(index: Size, room: Room, side: Side) {
  wall = words.side_name(scene.plan, side)

  <div class="wall">
    <label>
      <input
        type="checkbox"
        checked={room.private_sides.has(side)}
        on.change={choose_privacy(index, side, checked)}
      />
      "The {wall} is private"
    </label>
    <button
      class="ghost small"
      aria-label="Add an opening to the {wall}"
      on.click={editor.add_to_wall(index, side)}
    >
      <Icon name={icons.plus}/>"Opening"
    </button>
  </div>
}
