// Something to tell the sous chef about one line of her file. As a failure, it's a mistake on that
// line. It can also be a warning, or the reason that a table is refused.
pub data Remark { line: Size, message: Text }

pub fn Remark.in_file(self, name: Str) -> Text { "{name}: line {@line}: {@message}" }
