import test_tabs { css }
import server/scenarios
import ./main { play }
import ./standings { eventful_winter }

with scenarios, test_tabs

test "someone who moved is listed at each institute with only what they did there" {
  play(() => {
    tab = eventful_winter().ann.open_tab("/")
    tab.click(css("#year a", text: "Bern"))
    expect tab.texts(css(".stats dd")) == ["5 ahead", "40", "35", "131"]
    expect tab.texts(css("#people td"))
      == ["Ann", "", "41", "3", "2", "40", "Cy", "", "90", "0", "0", "0"]
    expect tab.attribute(css("#people tr:first-child .timeline span"), "style")
      == "left: 0%; width: 11.2%;"

    tab.back()
    tab.click(css("#year a", text: "Oslo"))
    expect tab.texts(css("#people td"))
      == ["Bo", "", "90", "2", "1", "15", "Ann", "", "49", "1", "0", "10"]
    expect tab.attribute(css("#people tr:last-child .timeline span"), "style")
      == "left: 11.2%; width: 88.8%;"
  })
}

test "the chart draws each month's points and share to one scale" {
  play(() => {
    cast = eventful_winter()
    tab = cast.ann.open_tab("/institutes/{cast.bern}")
    expect tab.texts(css(".month-chart small")) == ["25 of 21", "15 of 14", "0 of 0"]
    for (month, earned, share) in [(1, 100, 84), (2, 60, 56)] {
      column = ".month-chart a:nth-child({month})"
      expect tab.attribute(css("{column} .earned.ahead"), "style") == "height: {earned}%;"
      expect tab.attribute(css("{column} .share"), "style") == "bottom: {share}%;"
    }

    tab.visit("/institutes/{cast.bern}?year=2025")
    expect tab.is_visible("It has no members in 2025.")
  })
}
