// Keeps the stock in a file. Until that exists, the built-in stock stands in for it.
import io
import ./stock { Stock }
import ./stock_text { built_in, parse }

pub data Failure { message: Text }

pub type StockFile {
  pub readonly path: Path,
  pub readonly text: Text,
  pub readonly stock: Frozen<Stock>,
}

pub fn StockFile.open(path: Path) -> StockFile {
  text = io.read_text(path) catch e {
    if e.reason is not :missing { fail Failure { message: "can't read the stock: {e}" } }
    built_in()
  }

  stock = parse(text) catch e { fail Failure { message: "{path.display()}: {e.message()}" } }
  StockFile { path, text, stock: Frozen.of(stock) }
}
