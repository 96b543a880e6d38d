// Prints the text of site/src/shapes/ways.txt.
import /site/src/shapes/search

fn main() { Console.print(search.listing()) }
