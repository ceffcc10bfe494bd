expect words_of("  What if Ravi’s RUM,door?") == ["what", "if", "ravi", "s", "rum", ",", "door"]
