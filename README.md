# The Endless Accelerating Stair

A rhythm game in a web page, written in Stet. SPEC.md says what it's to be.
