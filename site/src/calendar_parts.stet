// Parts for the screens that show a year or a month at a time.
import icons { Icon }
import locale
import time { YearMonth }
import extra/data_table { Query }

pub fn month_title(month: YearMonth) -> Text { locale.date(month.first_day(), :month_and_year) }

// Links to the year or month before and after the one that's shown. One that's none is left dim.
pub view Stepper(unit: Str, previous: Href?, next: Href?, children: view()) {
  <nav class="stepper" aria-label="Choose a {unit}">
    <a class="button icon" aria-label="Previous {unit}" href={previous}>
      <Icon name={icons.chevron_left}/>
    </a>
    <strong>children()</strong>
    <a class="button icon" aria-label="Next {unit}" href={next}>
      <Icon name={icons.chevron_right}/>
    </a>
  </nav>
}

// A year's or a month's table is read as a whole, so it isn't cut into pages.
pub const one_page = Query { page_size: 1_000 }
