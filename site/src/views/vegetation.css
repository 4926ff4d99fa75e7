/* There are over a thousand bushes, which is too many to animate smoothly. */
.bush-native { fill: light-dark(#6b9f4f99, #5c9a5588); }
.bush-weed { fill: light-dark(#b8569f70, #c873b466); }
.undisturbed .bush-native { fill: light-dark(#33693c88, #3f7d4c88); }
:global(.narrowed) circle { fill-opacity: 0.45; }
