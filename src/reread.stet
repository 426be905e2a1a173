// Reads the stock file again while the program runs.
import io
import ./app { App }
import ./panel_file
import ./restock { have_same_pins }
import ./stock_file

// The panel file is never read again, so `panel_text` is what it had at the start.
pub data Sources { stock: Path, panel: Path, panel_text: Text }

data Refused { reason: Text }

// A folder could push the reason out of sight.
fn file_name(path: Path) -> Text {
  shown = path.display()
  shown.cut_last('/').1 else shown
}

fn Sources.stock_text(self) -> Text {
  {
    // With nobody writing to it, a read would wait forever.
    if io.stat(@stock)?.kind is some(:pipe | :socket | :char_device | :block_device) {
      fail Refused { reason: "{file_name(@stock)}: a pipe or a device can't be read again" }
    }

    io.read_text(@stock)
  } catch io.Error(e) {
    fail Refused { reason: io.Error { ..e, path: file_name(@stock) }.unquoted() }
  }
}

fn Sources.take_stock(self, edit app: App) {
  claim if fails { identical(app, old app) }

  text = @stock_text()
  salvage = stock_file.read(text) catch mistake {
    fail Refused { reason: mistake.in_file(file_name(@stock)) }
  }

  // The surviving tiles have to suit the new colors and grids, and the panel adds its own colors.
  var palette = salvage.palette
  _ = panel_file.read(@panel_text, edit palette, salvage.grid_size) catch mistake {
    fail Refused { reason: "The stock doesn't suit {mistake.in_file(file_name(@panel))}" }
  }

  app.restock(salvage.designs, salvage.grid_size, palette) catch lost {
    why: Text = match lost.loss {
      :no_design => "the stock has no such design"
      :no_copy(shortage) => shortage.message
      :clashes_at(neighbors) => "it clashes at {neighbors.map(place => place.name()).join(", ")}"
    }

    fail Refused { reason: "{lost.design_name} can't stay pinned at {lost.gap.name()}: {why}" }
  }
}

// Takes the whole of the new stock, or else none of it, and says which.
pub fn Sources.read_stock_again(self, edit app: App) {
  require app.mode is :browsing
  claim have_same_pins(app.board, (old app).board)
  claim app.cursor == (old app).cursor and app.zoom == (old app).zoom
  claim never uses files except [files.read]

  @take_stock(edit app) catch refused { app.refuse_stock(refused.reason) }
}
