import seitz { Group, Operation }

// Parses operations that have spaces between them.
pub fn parsed(texts: Str) -> List<Operation> { texts.words().map(text => seitz.parse(text)) }

pub fn listed(texts: Str) -> Group { Group.from_list(parsed(texts)) }

pub fn generated(texts: Str) -> Group { Group.from_generators(parsed(texts)) }
