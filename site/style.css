@import "stet/look";

@palette { color: #2c6e49; gray: warm }

:root {
  --font-heading: "Iowan Old Style", Charter, "Palatino Linotype", Georgia, serif;
  --font-size: 14px;

  --paper: #f6efdf;
  --farm: #efc75e;
  --furrow: #d9a73c;
  --grazing: #d9dda0;
  --tuft: #939c55;
  --old-forest: #23603c;
}
