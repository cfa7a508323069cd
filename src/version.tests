import ./page { Topic }
import ./samples { at }

const grid = Grid { columns: 24, rows: 2 }
const urgent = Topic { kind: :urgent, language: :ja, ends_at: none }

fn page_of(rows: [Text], topic: Topic = urgent) -> Page {
  Page { topic, rows: rows.map(row => row.char_list()) }
}

// The proof says nothing of the hash itself, so this tries it on contents that are nearly alike.
test "the least difference makes another version" {
  page_lists: List<List<Page>> = [
    [],
    [page_of([])],
    [page_of(["ab"])],
    [page_of(["ab "])],
    [page_of(["ab", ""])],
    [page_of(["a", "b"])],
    [page_of(["a\nb"])],
    [page_of(["a"]), page_of(["b"])],
    [page_of(["b"]), page_of(["a"])],
    [page_of(["ab"], Topic { ..urgent, kind: :notice })],
    [page_of(["ab"], Topic { ..urgent, language: :en })],
    [page_of(["ab"], Topic { ..urgent, ends_at: at("18:00") })],
    [page_of(["ab"], Topic { ..urgent, ends_at: at("18:00") + 1us })],
  ]

  grids = [grid, Grid { ..grid, columns: 25 }, Grid { ..grid, rows: 3 }]
  versions =
    grids.flat_map(size => page_lists.map(pages => Content { grid: size, pages }.version()))
  expect Set.of(versions).size == grids.size * page_lists.size
}
