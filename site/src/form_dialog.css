/* The dialog may be drawn inside a table's cell, whose text is aligned and doesn't wrap. */
form { text-align: start; white-space: normal }
