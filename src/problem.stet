// Something in the book's folder that the committee has to put right.
pub data Problem { message: Text }
