// The clipboard, behind a port so that a test can have the browser refuse.

pub port Copier {
  put(text: Str) within 10m -> copied | refused
}

pub data BrowserCopier {}

pub BrowserCopier is Copier {
  fn put(self, text: Str) -> Copier.put {
    if await Clipboard.write(text) { :copied } else { :refused }
  }
}
