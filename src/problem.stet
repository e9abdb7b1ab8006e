// Something in the file that stops the calculation, and the line to look at.
pub data Problem { line: Int, message: Text }
