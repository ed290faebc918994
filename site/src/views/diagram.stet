// The flow diagram, in which the loss runs from left to right and settles as it goes.
import extra/zoomable { Zoom, Zoomable }
import ../drawing/layout { lay_out, tank_width }
import ../model
import ../selection
import ./ribbon { Ribbon }
import ./vessel { Vessel }

live layout = lay_out(model.market, model.outcome)

// In pixels, and with the phone on its side.
const widest_phone = 960

var screen = Window.size()

// A phone's height changes whenever its address bar slides away, which mustn't move the picture.
task follow_width {
  loop {
    await Window.wait_for(["resize"])
    if Window.size().0 != @screen.0 { @screen = Window.size() }
  }
}

live is_phone = @screen.0 <= widest_phone

// A drag in the frame moves the picture, so some of the screen is left for scrolling the page.
live frame_height = min(@layout.height, 0.7 * F64(max(@screen.1, 1)))

// This is about what the page's gutters and the panel's padding leave.
live frame_width = max(0.96 * F64(@screen.0) - 50.0, 1.0)

// A phone starts at the policyholders' label, above the middle. A larger screen shows it all.
live opening = if @is_phone { close_up(0.0, @layout.height / 2.0 - 60.0) } else { Zoom.new() }

// In a smaller market, the part that she has moved to may be empty.
live tanks_on_phone = if @is_phone { @layout.tanks.size } else { 0 }

// The picture at full size, with a point of it as near the middle as its edges allow.
fn close_up(x: F64, y: F64) -> Zoom {
  (width, height) = (@layout.width, @layout.height)
  scale = max(width / @frame_width, height / @frame_height)
  across = x.clamp(@frame_width / 2.0, width - @frame_width / 2.0)
  down = y.clamp(@frame_height / 2.0, height - @frame_height / 2.0)

  // A tall picture is centered in a box that's wider than it.
  Zoom.new(scale: scale, x: 0.5 + (across - width / 2.0) / (scale * @frame_width), y: down / height)
}

pub view Diagram() {
  var zoom = @opening

  task reopen {
    restart on @opening, @tanks_on_phone

    @zoom = @opening
  }

  <div style.height={if @is_phone { "{@frame_height}px" } else { "auto" }}>
    <Zoomable
      class="picture"
      label="How the loss flows"
      zoom={edit @zoom}
      most={max(8.0, 2.0 * @opening.scale)}
      fills={@is_phone}
    >
      <svg class="diagram" viewBox="0 0 {@layout.width} {@layout.height}">
        <pattern
          id="hatching"
          width="8"
          height="8"
          patternUnits="userSpaceOnUse"
          patternTransform="rotate(45)"
        >
          <rect class="hatch" width="2" height="8"/>
        </pattern>
        for stream in @layout.streams key stream.payment.contract.id { <Ribbon stream={stream}/> }
        for tank in @layout.tanks {
          <g
            on.keyup={
              if @is_phone and event.key == "Tab" {
                @zoom = close_up(tank.x + tank_width / 2.0, tank.top)
              }
            }
          >
            <Vessel
              tank={tank}
              outflows={@layout.streams.filter(it => it.payment.contract.buyer == tank.id)}
            />
          </g>
        }
      </svg>
    </Zoomable>
  </div>
  <ul class="legend">
    <li><span class="swatch passed"></span>"Passed on"</li>
    <li><span class="swatch kept"></span>"Kept"</li>
    <li><span class="swatch returned"></span>"Kept because a company failed"</li>
    if selection.company is some(chosen) and not selection.dependents.is_empty() {
      <li>
        <span class="swatch thread" class.doomed={model.has_failed(chosen.id)}></span>
        "Bound for {chosen.name}"
      </li>
    } else {
      <li>"Choose a company to see its account, or a stream to edit its contract."</li>
    }
    if @is_phone { <li>"Drag the picture to move along it."</li> }
  </ul>
}
