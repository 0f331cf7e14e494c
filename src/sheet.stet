// The student's sheet: the chart, with a bass row under each row of chords.
import ./bass
import ./chart { Chart, System }
import ./layout { Cell, Item }
import ./notes { Pitch }
import ./parts { Part }

pub data Sheet { text: Text = "", spots: List<Spot> = [] }

// A line of the chart that has marks, and the roots that the student would need there.
pub data Spot { line: Int, roots: List<Text> }

pub fn write(source: Chart, known: [Pitch]) -> Sheet {
  played = source.songs.flat_map(song => bass.arrange(song.bars, known))
  var sheet = Sheet {}, done = 0
  for block in source.blocks {
    match block {
      :text(line) => sheet.text.add("{line}\n")
      :system(system) => {
        bars = played[done..done + system.symbol_counts.size]
        done += bars.size
        for row in layout.rows(cells(system, bars), system.lyrics) { sheet.text.add("{row}\n") }

        roots = missing_roots(bars)
        if not roots.is_empty() { sheet.spots.push(Spot { line: system.line, roots }) }
      }
    }
  }

  sheet
}

fn cells(system: System, bars: [List<Part>]) -> List<Cell> {
  var below = List<List<Item>>()
  for at, bar in bars { below.append(items_by_symbol(bar, system.symbol_counts[at])) }

  var row = system.tokens.map(token => Cell { token }), done = 0
  for edit cell in row {
    if cell.token.kind is not :symbol { continue }
    cell.items = below[done]
    done += 1
  }

  row
}

// The symbols share the bar equally, and each gets the notes and rests that start in its share.
fn items_by_symbol(bar: [Part], symbol_count: Size) -> List<List<Item>> {
  share = bar.sum(part => part.span.length) / symbol_count
  var items = List.filled(symbol_count, List<Item>()), start = 0
  for part in bar {
    naming = part.span.chord?.naming else :english  // A silent part has no notes to name.
    for event in part.events {
      items[start / share].push(Item { text: event.text(naming), length: event.length })
      start += event.length
    }
  }

  items
}

fn missing_roots(bars: [List<Part>]) -> List<Text> {
  var roots = List<Text>()
  for bar in bars {
    for part in bar {
      if part.span.chord is some(chord) and part.events.any(event => event.sound is :mark) {
        roots.push_unique(chord.root.name(chord.naming))
      }
    }
  }

  roots
}
