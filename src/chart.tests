import ./catalog_csv
import ./listening { Pace }
import ./phone_line { Settings }

fn town_chart() -> Text {
  catalog = catalog_csv.parse("""
    id,topic,label,calls,phone,hours,fallback,pin
    night,(fallback only),the night crew,,199,always,,
    leaks,water,a water leak,9,101,Mon-Tue 8am-5pm,transfer night,2 1
    bills,water,bills & <fees>,5,102,closed,message Pay online.,2 2
    """)
  settings = Settings { limit: 5, pace: Pace { words_per_minute: 150 }, greeting: "Hello." }
  html(catalog, phone_line.build(catalog, settings)).into_text()
}

// Returns a row of a table with a bar between its cells, or an item of a list, for each line.
fn without_tags(page: Str) -> List<Text> {
  page.replace("</td><td", "|<").lines().map(line => {
    line.split('<').map(part => part.cut('>').1 else part).join("")
  })
}

test "the chart gives each service's keys, number, hours and fallback" {
  row = each(
    "2|water",
    "2 1|a water leak|101|Monday and Tuesday from 8 AM to 5 PM|Handled as for the night crew",
    "2 2|bills &amp; &lt;fees&gt;|102|never|Message: Pay online.",
    "the night crew|199|every day around the clock|",
    "1|Mon, Tue 00:00-08:00 and 17:00-24:00; Wed, Thu, Fri, Sat, Sun 00:00-24:00|for 0 of 2 services",
    "2|Mon, Tue 08:00-17:00|for 1 of 2 services",
  )
  expect without_tags(town_chart()).has(row)
}

test "the index ignores a label's article" {
  expect without_tags(town_chart())
    .join("\n")
    .contains("bills &amp; &lt;fees&gt; 2 2\na water leak 2 1\n")
}
