// The book, laid open: a row for each kind of corn, and a column for each size of scoop.
import fields
import extra/data_table
import widgets/dialog { Dialog }
import ./batch { Portion }
import ./book { Book, Entry }
import ./kind { Kind }
import ./results { seconds }

data Row { kind: Kind }
Row is fields.Fields

pub view BestBowls(book: Book, on.close) {
  live columns = [data_table.column("kind", "Corn", sortable: false)]
    + Portion.all.map(portion => data_table.column(portion.name, portion.label, has_data: false))
  live table = data_table.table(Kind.all.map(kind => Row { kind }), row => row.kind.name, @columns)

  <Dialog aria-label="Best bowls" class="best-bowls" on.close={on.close()}>
    <h2 tabindex="-1" autofocus>"Best bowls"</h2>
    <p>
      "Fewer wasted is better, and then the shorter time. Only a batch that you started counts."
    </p>
    <data_table.Table table={@table} label="Your best bowls" cards={false}>
      view cell(row, field) {
        match Portion.from_name(field) {
          none => <b>{row.kind.label}</b>
          some(portion) if book.best(Entry { kind: row.kind, portion }) is some(best) => <span>
            "{best.wasted} wasted " <small>"in {seconds(best.tenths)} s"</small>
          </span>
          else => <span class="muted">"None yet"</span>
        }
      }
    </data_table.Table>
    <footer><button on.click={on.close()}>"Close"</button></footer>
  </Dialog>
}
