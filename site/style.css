@import "stet/look";

@palette { color: #1f5f6b; gray: warm }

:root {
  --land: light-dark(#f1ebdd, #1a2027);
}
