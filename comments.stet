// Turns raw livestream comments into typed pieces, and trims them to a display width.

// A panic would end the chat server.
must not panic

import ./src/cleaning
import ./src/clusters
import ./src/char_tables
