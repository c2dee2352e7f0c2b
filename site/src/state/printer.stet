// The browser's print dialog. It's behind a port so that a test can see when it opens.

pub port Printer {
  print()
}

pub data BrowserPrinter {}

pub BrowserPrinter is Printer {
  fn print(self) { Window.print() }
}
