// A value that can't be copied.

pub unique data Ticket { number: Int }
