// The report on the balance: what each child got, and which keys were hot.
import unicode
import ./messages { quoted_key }
import ./router { Router }

// `cpu_times` has one for each child, which is none if it isn't known or the child never ran.
pub fn describe(router: Router, cpu_times: [Duration?], key_width: Size) -> Text {
  require cpu_times.size == router.loads.size

  if router.total == 0 { return "no records" }
  busiest = router.loads.max() else panic("there's at least one child")
  imbalance = F64(busiest) * F64(router.loads.size) / F64(router.total)

  var lines: List<Text> = [children_table(router, cpu_times).trim_end()]
  lines.push(
    "{counted(router.total, "record")}, {counted(router.routes.size, "key")}; "
      + "the busiest child had {imbalance.to_fixed(2)} times its fair share"
  )
  lines.append(hot_keys(router, key_width))
  lines.join("\n")
}

fn children_table(router: Router, cpu_times: [Duration?]) -> Text {
  var key_counts = List.filled(router.loads.size, 0)
  for _, route in router.routes {
    key_counts[route.home] += 1
    for helper in route.helpers { key_counts[helper] += 1 }
  }

  var rows: List<List<Text>> = [["child", "records", "share", "keys", "cpu"]]
  for child, load in router.loads {
    cpu = cpu_times[child].map(time => "{time.float_seconds().to_fixed(2)}s") else "-"
    share = percent(load, router.total)
    rows.push(["{child + 1}", load.with_commas(), share, key_counts[child].with_commas(), cpu])
  }

  unicode.format_table(rows, [unicode.Align.right; 5])
}

// A line for each key that was split, or that's hot now and wasn't, commonest first.
fn hot_keys(router: Router, key_width: Size) -> List<Text> {
  var found = List<(Size, Text)>()
  for key, route in router.routes {
    if not (route.is_split() or router.is_hot(route)) { continue }
    shown = quoted_key(key, key_width)
    size = "{counted(route.records, "record")} ({percent(route.records, router.total)})"
    line = if route.is_split() {
      "split key {shown}: {size} over {route.children().size} children, then combined"
    } else {
      advice = if router.policy.may_split { "" } else { "; --combine would let it be split" }
      "hot key {shown}: {size}, all on child {route.home + 1}{advice}"
    }

    found.push((route.records, line))
  }

  found.sort_by(((records, _)) => -records)
  found.map(((_, line)) => line)
}

fn percent(part: Size, whole: Size) -> Text { "{(100.0 * F64(part) / F64(whole)).to_fixed(1)}%" }

fn counted(count: Size, noun: Str) -> Text {
  "{count.with_commas()} {noun}{if count == 1 { "" } else { "s" }}"
}
