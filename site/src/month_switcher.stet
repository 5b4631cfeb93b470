// Moves a screen from one month to another.
import icons { Icon }
import time { YearMonth }
import ../../share/months { month_after, month_before }
import ./parts { MonthOptions }

pub view MonthSwitcher(month: YearMonth, choices: List<YearMonth>, on.pick: YearMonth) {
  <div class="month-switcher">
    <button
      class="icon"
      aria-label="Previous month"
      disabled={month == choices.first()}
      on.click={on.pick(month_before(month))}
    >
      <Icon name={icons.chevron_left}/>
    </button>
    <select aria-label="Month" value={month} on.change={on.pick(value)}>
      <MonthOptions choices={choices}/>
    </select>
    <button
      class="icon"
      aria-label="Next month"
      disabled={month == choices.last()}
      on.click={on.pick(month_after(month))}
    >
      <Icon name={icons.chevron_right}/>
    </button>
  </div>
}
