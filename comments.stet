// Turns raw livestream comments into typed pieces, and trims them to a display width.

import ./src/cleaning
import ./src/char_tables
