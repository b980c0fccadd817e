// Switches between the drill and the stock.
import extra/term_ui as ui
import ./choice { Choice }
import ./drill { Drill }
import ./drill_view { DrillScreen }
import ./stock_file { StockFile }
import ./stock_view { StockScreen }

pub data App { drill_screen: DrillScreen, stock_screen: StockScreen, is_editing: Bool = false }

pub fn App.new(take file: StockFile, seed: Int, take choice: Choice = Choice {}) -> App {
  // The choice takes nothing out of the stock that's drilled, or the one that's edited and saved.
  claim identical(result.drill_screen.drill.stock, old file.stock)
  claim result.stock_screen.file.text == old file.text

  App {
    drill_screen: DrillScreen { drill: Drill.new(file.stock, seed, choice) },
    stock_screen: StockScreen { file },
  }
}

pub fn show(edit app: App) {
  ui.intercept_keys(event => {
    if event is not :key(:tab, :plain) { return false }
    if not app.is_editing {
      app.is_editing = true
    } else if app.stock_screen.mode is :browsing {
      app.return_to_drill()
    }

    true
  })

  ui.column(height: :fill, padding: (1, 0), () => {
    if not app.is_editing {
      drill_view.show(edit app.drill_screen, app.stock_screen.file.warning())
    } else if stock_view.show(edit app.stock_screen) {
      app.return_to_drill()
    }
  })
}

fn App.return_to_drill(edit self) {
  @is_editing = false
  @stock_screen.notice = none
  stock = @stock_screen.file.stock
  if stock != @drill_screen.drill.stock {
    var drill = @drill_screen.drill
    drill.restock(stock)
    @drill_screen = DrillScreen { drill }
  }
}
