// The parts that the side panels share.
import icons { Icon }
import locale
import time { Date }
import ../rules/garden { longest_bed }
import ../rules/space { Ground }
import ../state/hand
import ../views/words { date_text }

type Side = Int where 1 <= it <= longest_bed, "Enter a size from 1 to 1,500 cm."

// `children` is the picture beside the title.
pub view PanelHeading(title: Str, detail: Str, children: view()) {
  <header>
    children()
    <hgroup><h2>{title}</h2><p>{detail}</p></hgroup>
    <button class="ghost icon small" aria-label="Close" on.click={hand.choose(:nothing)}>
      <Icon name={icons.x}/>
    </button>
  </header>
}

// `children` is the field.
pub view WithUnit(label: Str, unit: Str, children: view()) {
  <label>{label}<span class="input">children()<span aria-hidden="true">{unit}</span></span></label>
}

// `on.resize` gets a width and a depth.
pub view SizeFields(ground: Ground, on.resize: (Int, Int)) {
  live width: Side = ground.width()
  live depth: Side = ground.depth()

  <WithUnit label="Width" unit="cm">
    <input type="number" aria-label="Width" value={@width} on.change={on.resize((value, @depth))}/>
  </WithUnit>
  <WithUnit label="Depth" unit="cm">
    <input type="number" aria-label="Depth" value={@depth} on.change={on.resize((@width, value))}/>
  </WithUnit>
}

// A date that's half typed is some other date, so it's only passed on at Enter, when the field is
// left, or after a pause. One that's out of range never is.
pub view DateField(label: Str, date: Date, first: Date, last: Date, on.pick: Date) {
  var typed: Date? = date
  live is_in_range = @typed is some(day) and first <= day <= last

  task follow {
    restart on date
    @typed = date
  }

  fn pass_on() {
    if @is_in_range and @typed is some(day) and day != date { on.pick(day) }
  }

  task settle {
    restart on @typed
    await sleep(800ms)
    pass_on()
  }

  <label>
    {label}
    <input
      type="date"
      aria-label={label}
      min="{first}"
      max="{last}"
      value={edit @typed}
      on.keydown.enter={pass_on()}
      on.blur={if @is_in_range { pass_on() } else { @typed = date }}
    />
    if not @is_in_range {
      // This always ends with the year, since that may be what was mistyped.
      <small class="danger">"Choose {date_text(first)} to {locale.date(last)}."</small>
    }
  </label>
}
