// Where the reader is in the manual. None of this is saved.

pub table Chapter | title: Str {
  separations     | "Separations"
  services        | "Services"
}

pub var chapter = Chapter.separations

pub fn turn_to(next: Chapter) { @chapter = next }
