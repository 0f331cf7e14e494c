title: Cielito Lindo
style: ranchera valseada
key: G

[Coro]
| G   | G   | C       | C  |
  Ay,   ay,   ay,       ay,
| D7  | D7       | G     | G // |
  can-  ta y no    llo-    res,
| G          | Em         | Am     | Am          |
  porque can-  tando se a-  legran,  cielito
| D7         | D7    | G   | G |]
  lindo, los   cora-   zo-   nes.
