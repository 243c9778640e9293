// The committee's table of every book, which shows those that today's order would put elsewhere.
import fields
import extra/data_table
import ../../share/spacing { on_one_line }
import ../../src/library { ListedBook }
import ./story_parts { TitleLink }

data BookRow {
  id: Text,
  title: Text,
  author: Text,
  edition: Int,
  lesson: Int,
  today: Int?,
  status: Text,
}

BookRow is fields.Fields

fn BookRow.new(book: ListedBook) -> BookRow {
  status = if book.is_withdrawn {
    "Withdrawn"
  } else if book.earliest != book.lesson {
    "Out of step"
  } else {
    "In the library"
  }

  // The table sorts and searches by the title as it's shown.
  ListedBook { id, title, author, edition, lesson, earliest, .. } = book
  BookRow { id, title: on_one_line(title), author, edition, lesson, today: earliest, status }
}

pub view PublishedTable(books: [ListedBook]) {
  live rows = books.map(book => BookRow(book))
  live columns = [
    data_table.column("title", "Title"),
    data_table.column("author", "Author"),
    data_table.column("status", "Status", filter: true),
    data_table.column("edition", "Edition", numeric: true),
    data_table.column("lesson", "Lesson approved", numeric: true),
    data_table.column("today", "Lesson today", numeric: true),
  ]
  live table = data_table.table(@rows, row => row.id, @columns, default_sort: "lesson")

  <data_table.DataTable table={@table} label="Published books">
    view cell(row, field) {
      match field {
        "title" => <TitleLink class="row-link" title={row.title} href="/books/{row.id}"/>
        "status" => <span class="badge" class.warning={row.today != row.lesson}>{row.status}</span>
        "today" if row.today is none => "None"
        else => "{@table.cell_text(row, field)}"
      }
    }
  </data_table.DataTable>
}
