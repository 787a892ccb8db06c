// A bar for each day that a group could wait until, showing how far ahead or behind that leaves it.
import widgets/menus
import ../rules/waiting { Advice, Outlook }
import ./words

pub view WaitChart(advice: Advice) {
  gains = advice.outlooks.map(outlook => outlook.gain().units)

  if gains.is_empty() { return }

  highest = max(0, gains.max() else 0)
  lowest = min(0, gains.min() else 0)
  span = max(1, highest - lowest)

  <figure class="wait-chart">
    <figcaption>"What waiting gains or loses, by the day of the lift"</figcaption>
    <ol>
      for outlook in advice.outlooks key outlook.day {
        gain = outlook.gain().units
        label = figure(outlook)
        <li
          class.best={outlook.day == advice.day()}
          class.loss={gain < 0}
          aria-label={label}
          data-tip={label}
        >
          <div class="track">
            <i class="zero" style.top="{highest * 100 / span}%"></i>
            <i
              class="bar"
              style.top="{(highest - max(gain, 0)) * 100 / span}%"
              style.bottom="{100 - (highest - min(gain, 0)) * 100 / span}%"
            ></i>
          </div>
          <span>"{outlook.day.day}"</span>
        </li>
      }
    </ol>
  </figure>
  <div>
    <menus.Popover class="ghost small each-day" popup_label="What waiting gains or loses">
      view label() { "Each day's figure" }
      <ul class="day-figures">
        for outlook in advice.outlooks key outlook.day { <li>{figure(outlook)}</li> }
      </ul>
    </menus.Popover>
  </div>
}

fn figure(outlook: Outlook) -> Text {
  "{words.short_day(outlook.day)}: {words.euros(outlook.gain())}"
}
