// The cellar under the street: the motor, a bay for each sign, and the board of spares.
import ../play
import ./cam
import ./cogs
import ./floor { Floor }
import ./motor
import ./train
import ./wiring

live clockwork = play.game.machine
live layout = Floor { bays: play.signs.size }

pub view Cellar() {
  <div class="cellar">
    <svg
      id="cellar"
      key={play.street_number}
      viewBox="0 0 {floor.width} {floor.height}"
      role="group"
      aria-label="The clockwork"
    >
      for bay in 0..@layout.bays { <Panel bay={bay}/> }
      <rect class="board" x={floor.bays_right + 6.0} y="24" width="106" height="338" rx="5"/>
      <text class="engraved" x={floor.bays_right + 60.0} y="46">"SPARES"</text>
      for bay in 0..@layout.bays {
        <g transform="translate({@layout.mount(bay).svg()})"><motor.Sprocket/></g>
      }
      <motor.Motor last_stud={@layout.mount(@layout.bays - 1).x}/>
      for bay in 0..@layout.bays { <Works bay={bay}/> }
      for mount in 0..@clockwork.mounts.size { <Mount mount={mount}/> }
      <wiring.KnifeSwitch/>
      <Wires/>
    </svg>
  </div>
}

view Panel(bay: Int) {
  half = @layout.bay_width() / 2.0 - 3.0

  <g transform="translate({@layout.cam(bay).x} 0)">
    <rect
      class="panel"
      class.sealed={bay == @clockwork.sealed_bay()}
      x={-half}
      y="46"
      width={2.0 * half}
      height="316"
      rx="6"
    />
    <rect class="nameplate" x="-34" y="78" width="68" height="19" rx="2"/>
    <text class="name" y="91.5">{play.signs[bay].title}</text>
  </g>
}

view Works(bay: Int) {
  live gear = @clockwork.mounts[bay]
  live angle = train.wheel(@gear, play.motor_position).angle

  <g data-bay={bay} transform="translate({@layout.cam(bay).svg()})" aria-hidden="true">
    <cogs.Idler cog={train.idler(@gear, play.motor_position)}/>
    <cogs.Wheel angle={@angle}/>
    <cam.Disc cam={@clockwork.cams[bay]} angle={@angle}/>
    for follower in 0..2 {
      <cam.Follower follower={follower} is_closed={play.contacts[bay * 2 + follower]}/>
    }
  </g>
}

view Mount(mount: Int) {
  is_stud = mount < @layout.bays

  <g data-mount={mount} transform="translate({@layout.mount(mount).svg()})">
    if not is_stud { <circle class="peg" r="4"/> }
    if @clockwork.mounts[mount] is some(gear) {
      <cogs.ChangeGear
        gear={gear}
        angle={if is_stud { train.change_gear(gear, play.motor_position).angle } else { 0.0 }}
      />
    } else {
      <circle class="vacancy" r="24"/>
    }
  </g>
}

view Wires() {
  for contact in 0..@clockwork.wires.size {
    <wiring.Relay contact={contact} socket={@layout.socket(contact)}/>
  }
  for tube, contact in @clockwork.wires key tube {
    <wiring.Wire tube={tube} terminal={@layout.terminal(tube)} plug={@layout.socket(contact)}/>
  }
  for tube, contact in @clockwork.wires key tube {
    <g data-plug={tube} transform="translate({@layout.socket(contact).svg()})">
      <wiring.Plug tube={tube}/>
    </g>
  }
}
