// The cellar under the street: the motor, a bay for each sign, and the board of spares.
import ../fitter
import ../play
import ../rules/cams { followers }
import ../rules/numbering { bay_of, number_at, side_name }
import ../rules/signs
import ./cam
import ./cogs
import ./filing
import ./floor
import ./hand { Part }
import ./hotspot { Hotspot }
import ./motor
import ./relay
import ./rim
import ./train
import ./wiring

live clockwork = play.game.machine

pub view Cellar() {
  <div
    id="cellar-frame"
    class="cellar"
    inert={play.game.is_delivered()}
    on.touchmove={if hand.is_dragging { event.prevent_default() }}
  >
    <svg
      id="cellar"
      viewBox="0 0 {floor.width} {floor.height}"
      role="group"
      aria-label="The clockwork"
    >
      for bay in 0..floor.bays { <Panel bay={bay}/> }
      <rect class="board" x={floor.bays_right + 6.0} y="24" width="106" height="338" rx="5"/>
      <text class="engraved" x={floor.bays_right + 60.0} y="46">"SPARES"</text>
      for bay in 0..floor.bays {
        <g transform="translate({floor.stud(bay).svg()})"><motor.Sprocket/></g>
      }
      <motor.Motor last_stud={floor.stud(floor.bays - 1).x}/>
      for bay in 0..floor.bays { <Works bay={bay}/> }
      for mount in 0..@clockwork.mounts.size { <Mount mount={mount}/> }
      <Seal/>
      <wiring.KnifeSwitch/>
      <Sockets/>
      <Relays/>
      <Wires/>
      <Plugs/>
      <Dragged/>
    </svg>
  </div>
}

view Panel(bay: Int) {
  half = floor.bay_width / 2.0 - 3.0

  <g transform="translate({floor.cam(bay).x} 0)">
    <rect
      class="panel"
      class.sealed={bay == @clockwork.sealed_bay()}
      x={-half}
      y="46"
      width={2.0 * half}
      height="316"
      rx="6"
    />
    <rect class="nameplate" x="-34" y="78" width="68" height="19" rx="2"/>
    <text class="name" y="91.5">{play.signs[bay].title}</text>
  </g>
}

view Works(bay: Int) {
  live gear = @clockwork.mounts[bay]
  live angle = train.wheel(@gear, play.motor_position).angle

  <g data-bay={bay} transform="translate({floor.cam(bay).svg()})" aria-hidden="true">
    <cogs.Idler cog={train.idler(@gear, play.motor_position)}/>
    <cogs.Wheel angle={@angle}/>
    <cam.Disc cam={@clockwork.cams[bay]} angle={@angle} on.file={filing.file(bay, value)}/>
    for follower in 0..followers {
      <cam.Follower follower={follower} is_closed={play.cam_contacts[number_at(bay, follower)]}/>
    }
  </g>
  <g transform="translate({floor.cam(bay).x} 331)">
    <rim.Rim bay={bay} width={min(floor.bay_width - 16.0, 176.0)}/>
  </g>
}

view Seal() {
  <g class="seal" transform="translate({floor.cam(@clockwork.sealed_bay()).x} 226) rotate(-9)">
    <rect x="-66" y="-10" width="132" height="20"/>
    <text class="engraved" y="4">"SEALED"</text>
  </g>
}

fn is_hinted(part: Part) -> Bool {
  match fitter.hint {
    some(:swap_gears(a, b)) => part == :gear(a) or part == :gear(b)
    some(:swap_wires(a, b)) => part == :plug(a) or part == :plug(b)
    some(:swap_relays(a, b)) => part == :relay(a) or part == :relay(b)
    else => false
  }
}

view Movable(part: Part, label: Str, radius: F64, children: view(), ...g) {
  <g transform="translate({hand.seat(part).svg()})" ...>
    <Hotspot
      label={label}
      aria-pressed={hand.held == part}
      class.held={hand.held == part}
      class.target={hand.targets.has(part)}
      class.hinted={is_hinted(part)}
      on.press={hand.press(part)}
      on.pointerdown={hand.grab(part, event)}
    >
      children()
      <circle class="ring" r={radius}/>
    </Hotspot>
  </g>
}

fn mount_label(mount: Int) -> Text {
  place = match @clockwork.mount(mount) {
    :stud(bay) => "{play.signs[bay].title} gear"
    :peg(spare) => "Spare gear {spare + 1}"
  }

  if @clockwork.mounts[mount] is some(gear) {
    "{place}: {gear.teeth} teeth"
  } else {
    "{place}: none"
  }
}

view Mount(mount: Int) {
  live is_stud = @clockwork.mount(mount) is :stud(_)
  live fitted = @clockwork.mounts[mount]
  live radius = train.radius(@fitted?.teeth else 12) + 8.0

  if not @is_stud {
    <circle class="peg" r="4" transform="translate({hand.seat(:gear(mount)).svg()})"/>
  }
  <Movable part={:gear(mount)} label={mount_label(mount)} radius={@radius} data-mount={mount}>
    if @fitted is some(gear) {
      <cogs.ChangeGear
        gear={gear}
        angle={if @is_stud { train.change_gear(gear, play.motor_position).angle } else { 0.0 }}
      />
    } else {
      <circle class="vacancy" r="24"/>
    }
  </Movable>
}

fn relay_label(slot: Int) -> Text {
  place = match @clockwork.slot(slot) {
    :socket(contact) => "{play.signs[bay_of(contact)].title} {side_name(contact)} relay"
    :spare(spare) => "Spare relay {spare + 1}"
  }

  "{place}: {@clockwork.relays[slot].name}"
}

view Relay(slot: Int) {
  live kind = @clockwork.relays[slot]

  if @clockwork.slot(slot) is :socket(contact) {
    <relay.Body
      kind={@kind}
      is_coil_fed={play.cam_contacts[contact]}
      is_closed={play.relay_contacts[contact]}
    />
  } else {
    <relay.Unplugged kind={@kind}/>
  }
}

view Sockets() {
  for contact in 0..@clockwork.wires.size {
    <wiring.Socket contact={contact} center={floor.socket(contact)}/>
  }
}

view Relays() {
  for slot in 0..@clockwork.relays.size {
    // Relays can be picked up only on a street that has spare ones.
    if @clockwork.has_spare_relays() {
      <Movable part={:relay(slot)} label={relay_label(slot)} radius={21} data-relay={slot}>
        <Relay slot={slot}/>
      </Movable>
    } else {
      <g transform="translate({hand.seat(:relay(slot)).svg()})" data-relay={slot}>
        <Relay slot={slot}/>
      </g>
    }
  }
}

view Wires() {
  for tube in 0..@clockwork.wires.size {
    <wiring.Wire tube={tube} terminal={floor.terminal(tube)} plug={hand.seat(:plug(tube))}/>
  }
}

view Plugs() {
  for tube in 0..@clockwork.wires.size {
    <Movable
      part={:plug(tube)}
      label="Wire {tube + 1}: {signs.tube_name(play.signs, tube)}"
      radius={19}
      data-plug={tube}
    >
      <wiring.Plug tube={tube}/>
    </Movable>
  }
}

// A part goes on working until it's swapped, so it stays in its seat and only its outline moves.
view Dragged() {
  (some(part), some(point)) = (hand.held, hand.dragged_to) else return

  <g class="outline" transform="translate({point.svg()})" aria-hidden="true">
    match part {
      :plug(tube) => {
        <circle r="15"/>
        <text y="4.5">{tube + 1}</text>
      }
      :relay(slot) => <path d={relay.outline(@clockwork.relays[slot])}/>
      :gear(mount) => if @clockwork.mounts[mount] is some(gear) {
        <path d={train.outline(gear.teeth)}/>
        <text y="4.5">{gear.teeth}</text>
      } else {
        <circle r="24"/>
      }
    }
  </g>
}
