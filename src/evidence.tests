pub fn balls_thrown(evidence: Evidence) -> Size { evidence.notes.count(note => note is not none) }
