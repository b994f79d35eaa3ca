$ verify
ok: 12 transactions, 1 undone, and every record equals a replay of the rest
$ list
_x = 1
order.1 = 5
price.tea = 2
price.teapot = 2
stock.tea = 10
stock.tea- = 1
stock.tea. = 4
stock.tea/ = 2
stock.tea: = 3
stock.tea  = 7
total = 28
 ­            ​  ⁠　﻿ = 8
été = 1
$ log
#1 2027-01-07T21:56:18Z by ann: set price.tea = 3; set price.teapot = 40; set stock.tea = 10; set _old = 1
#2 2027-01-07T21:56:18Z by ann: set price.tea*=2
#3 2027-01-07T21:56:18Z by ann: set order.1 = price.teapot * 2
#4 2027-01-07T21:56:18Z by ann: set stock.tea-=1; set stock.tea/=2; set stock.tea:=3; set stock.tea.=4
#5 2027-01-07T21:56:18Z: delete_old
#6 2027-01-07T21:56:18Z: set_x = 1; check_x > 0; get_x; setété = _x
#7 2027-01-07T21:56:18Z: set stock.tea = 7
#8 2027-01-07T21:56:18Z: set  ­            ​  ⁠　﻿ = stock.tea + 1; get *
#9 2027-01-07T21:56:18Z: set total = sum(stock.*) + _x
#10 2027-01-07T21:56:18Z: set price.*=5
  undone by #11
#11 2027-01-07T21:56:18Z: undo #10 and 0 dependents
#12 2027-01-07T21:56:18Z: set order.*=it + 1; delete stock.tea　
$ show 1
#1 2027-01-07T21:56:18Z by ann: set price.tea = 3; set price.teapot = 40; set stock.tea = 10; set _old = 1
  wrote _old: 1
  wrote price.tea: 3
  wrote price.teapot: 40
  wrote stock.tea: 10
$ show 2
#2 2027-01-07T21:56:18Z by ann: set price.tea*=2
  scanned price.tea*
  wrote price.tea: 2
  wrote price.teapot: 2
$ show 3
#3 2027-01-07T21:56:18Z by ann: set order.1 = price.teapot * 2
  read price.teapot: 2
  wrote order.1: 4
$ show 4
#4 2027-01-07T21:56:18Z by ann: set stock.tea-=1; set stock.tea/=2; set stock.tea:=3; set stock.tea.=4
  wrote stock.tea-: 1
  wrote stock.tea.: 4
  wrote stock.tea/: 2
  wrote stock.tea:: 3
$ show 5
#5 2027-01-07T21:56:18Z: delete_old
  wrote _old: absent
$ show 6
#6 2027-01-07T21:56:18Z: set_x = 1; check_x > 0; get_x; setété = _x
  wrote _x: 1
  wrote été: 1
$ show 7
#7 2027-01-07T21:56:18Z: set stock.tea = 7
  wrote stock.tea : 7
$ show 8
#8 2027-01-07T21:56:18Z: set  ­            ​  ⁠　﻿ = stock.tea + 1; get *
  read stock.tea : 7
  scanned  *
  wrote  ­            ​  ⁠　﻿: 8
$ show 9
#9 2027-01-07T21:56:18Z: set total = sum(stock.*) + _x
  read _x: 1
  scanned stock.*
  wrote total: 28
$ show 10
#10 2027-01-07T21:56:18Z: set price.*=5
  undone by #11
  scanned price.*
  wrote price.tea: 5
  wrote price.teapot: 5
$ show 11
#11 2027-01-07T21:56:18Z: undo #10 and 0 dependents
  wrote price.tea: 2
  wrote price.teapot: 2
Transactions to enter again: 0
$ show 12
#12 2027-01-07T21:56:18Z: set order.*=it + 1; delete stock.tea　
  read order.1: 4
  scanned order.*
  wrote order.1: 5
  wrote stock.tea　: absent
$ list 'stock.tea*'
stock.tea = 10
stock.tea- = 1
stock.tea. = 4
stock.tea/ = 2
stock.tea: = 3
stock.tea  = 7
$ list 'stock.tea '
stock.tea  = 7
$ list ' *'
 ­            ​  ⁠　﻿ = 8
$ history 'stock.tea '
#7 2027-01-07T21:56:18Z: set stock.tea = 7
  wrote 7
#8 2027-01-07T21:56:18Z: set  ­            ​  ⁠　﻿ = stock.tea + 1; get *
  read 7
#9 2027-01-07T21:56:18Z: set total = sum(stock.*) + _x
  scanned stock.*
$ list ' ­            ​  ⁠　﻿'
 ­            ​  ⁠　﻿ = 8
$ history ' ­            ​  ⁠　﻿'
#8 2027-01-07T21:56:18Z: set  ­            ​  ⁠　﻿ = stock.tea + 1; get *
  wrote 8
$ history stock.tea-
#4 2027-01-07T21:56:18Z by ann: set stock.tea-=1; set stock.tea/=2; set stock.tea:=3; set stock.tea.=4
  wrote 1
#9 2027-01-07T21:56:18Z: set total = sum(stock.*) + _x
  scanned stock.*
$ undo 1
To undo: #1 2027-01-07T21:56:18Z by ann: set price.tea = 3; set price.teapot = 40; set stock.tea = 10; set _old = 1

Dependent transactions, which would have to be entered again: 4
  #2 2027-01-07T21:56:18Z by ann: set price.tea*=2
    read price.tea from #1
  #3 2027-01-07T21:56:18Z by ann: set order.1 = price.teapot * 2
    read price.teapot from #2
  #9 2027-01-07T21:56:18Z: set total = sum(stock.*) + _x
    read stock.tea from #1
  #12 2027-01-07T21:56:18Z: set order.*=it + 1; delete stock.tea　
    read order.1 from #3

Later transactions that overwrote a tainted record, and stay: 1
  #5 2027-01-07T21:56:18Z: delete_old
    overwrote _old

Records that would change: 5
  order.1: 5 -> absent
  price.tea: 2 -> absent
  price.teapot: 2 -> absent
  stock.tea: 10 -> absent
  total: 28 -> absent

Nothing has changed yet. To go ahead: undo 1 --confirm 6828e3685fce5cd8
$ undo 9
To undo: #9 2027-01-07T21:56:18Z: set total = sum(stock.*) + _x

Dependent transactions, which would have to be entered again: 0

Later transactions that overwrote a tainted record, and stay: 0

Records that would change: 1
  total: 28 -> absent

Nothing has changed yet. To go ahead: undo 9 --confirm 81299c9110c8c44c
$ undo 9 --confirm 81299c9110c8c44c
committed #13, which undoes #9
Transactions to enter again: 0
$ verify
ok: 13 transactions, 2 undone, and every record equals a replay of the rest
$ undo 2
To undo: #2 2027-01-07T21:56:18Z by ann: set price.tea*=2

Dependent transactions, which would have to be entered again: 2
  #3 2027-01-07T21:56:18Z by ann: set order.1 = price.teapot * 2
    read price.teapot from #2
  #12 2027-01-07T21:56:18Z: set order.*=it + 1; delete stock.tea　
    read order.1 from #3

Later transactions that overwrote a tainted record, and stay: 0

Records that would change: 3
  order.1: 5 -> absent
  price.tea: 2 -> 3
  price.teapot: 2 -> 40

Nothing has changed yet. To go ahead: undo 2 --confirm 57351f626aa7b891
$ undo 2 --confirm 57351f626aa7b891
committed #14, which undoes #2
Transactions to enter again: 2
  #3 2027-01-07T21:56:18Z by ann: set order.1 = price.teapot * 2
  #12 2027-01-07T21:56:18Z: set order.*=it + 1; delete stock.tea　
$ verify
ok: 14 transactions, 5 undone, and every record equals a replay of the rest
$ undo 7
To undo: #7 2027-01-07T21:56:18Z: set stock.tea = 7

Dependent transactions, which would have to be entered again: 1
  #8 2027-01-07T21:56:18Z: set  ­            ​  ⁠　﻿ = stock.tea + 1; get *
    read stock.tea  from #7

Later transactions that overwrote a tainted record, and stay: 0

Records that would change: 2
  stock.tea : 7 -> absent
   ­            ​  ⁠　﻿: 8 -> absent

Nothing has changed yet. To go ahead: undo 7 --confirm 05da47a2ab3d7741
$ undo 7 --confirm 05da47a2ab3d7741
committed #15, which undoes #7
Transactions to enter again: 1
  #8 2027-01-07T21:56:18Z: set  ­            ​  ⁠　﻿ = stock.tea + 1; get *
$ verify
ok: 15 transactions, 7 undone, and every record equals a replay of the rest
$ list
_x = 1
price.tea = 3
price.teapot = 40
stock.tea = 10
stock.tea- = 1
stock.tea. = 4
stock.tea/ = 2
stock.tea: = 3
été = 1
$ undo 4
To undo: #4 2027-01-07T21:56:18Z by ann: set stock.tea-=1; set stock.tea/=2; set stock.tea:=3; set stock.tea.=4

Dependent transactions, which would have to be entered again: 0

Later transactions that overwrote a tainted record, and stay: 0

Records that would change: 4
  stock.tea-: 1 -> absent
  stock.tea.: 4 -> absent
  stock.tea/: 2 -> absent
  stock.tea:: 3 -> absent

Nothing has changed yet. To go ahead: undo 4 --confirm 84455055668d08aa
$ undo 4 --confirm 84455055668d08aa
committed #16, which undoes #4
Transactions to enter again: 0
$ verify
ok: 16 transactions, 8 undone, and every record equals a replay of the rest
$ undo 5
To undo: #5 2027-01-07T21:56:18Z: delete_old

Dependent transactions, which would have to be entered again: 0

Later transactions that overwrote a tainted record, and stay: 0

Records that would change: 1
  _old: absent -> 1

Nothing has changed yet. To go ahead: undo 5 --confirm e2255e3724020580
$ undo 5 --confirm e2255e3724020580
committed #17, which undoes #5
Transactions to enter again: 0
$ verify
ok: 17 transactions, 9 undone, and every record equals a replay of the rest
$ undo 6
To undo: #6 2027-01-07T21:56:18Z: set_x = 1; check_x > 0; get_x; setété = _x

Dependent transactions, which would have to be entered again: 0

Later transactions that overwrote a tainted record, and stay: 0

Records that would change: 2
  _x: 1 -> absent
  été: 1 -> absent

Nothing has changed yet. To go ahead: undo 6 --confirm 53d09ca30f63e37a
$ undo 6 --confirm 53d09ca30f63e37a
committed #18, which undoes #6
Transactions to enter again: 0
$ verify
ok: 18 transactions, 10 undone, and every record equals a replay of the rest
$ list
_old = 1
price.tea = 3
price.teapot = 40
stock.tea = 10
$ undo 1
To undo: #1 2027-01-07T21:56:18Z by ann: set price.tea = 3; set price.teapot = 40; set stock.tea = 10; set _old = 1

Dependent transactions, which would have to be entered again: 0

Later transactions that overwrote a tainted record, and stay: 0

Records that would change: 4
  _old: 1 -> absent
  price.tea: 3 -> absent
  price.teapot: 40 -> absent
  stock.tea: 10 -> absent

Nothing has changed yet. To go ahead: undo 1 --confirm 095061020926c4c5
$ undo 1 --confirm 095061020926c4c5
committed #19, which undoes #1
Transactions to enter again: 0
$ verify
ok: 19 transactions, 11 undone, and every record equals a replay of the rest
$ list
