// Finds near spellings in a sorted word index that it can only seek through.

import ./src/prices
