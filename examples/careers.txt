# Made-up careers. In a database with pages of 512 bytes, they cause both kinds of split.
begin t
put t emp/001 Ada Quill, clerk, grade 1
put t emp/002 Bram Oake, driver, grade 2
put t emp/003 Cleo Marsh, nurse, grade 3
commit t at 1979-04-02

begin t
put t emp/001 Ada Quill, clerk, grade 2
put t emp/002 Bram Oake, driver, grade 3
commit t at 1984-01-01

begin t
put t emp/001 Ada Quill, senior clerk, grade 4
delete t emp/002
commit t at 1989-09-30

# Transactions can overlap. Each gets its stamp when it commits, whichever began first.
begin hire
put hire emp/004 Dev Rowan, porter, grade 1
begin t
put t emp/001 Ada Quill, manager, grade 6
commit t at 1994-03-01
commit hire at 1994-06-13

begin t
put t emp/005 Esme Vale, teacher, grade 4
put t emp/006 Finn Ashby, engineer, grade 5
put t emp/007 Gita Thorn, clerk, grade 1
put t emp/008 Hugo Wren, driver, grade 2
commit t at 2003-09-01

begin t
put t emp/003 Cleo Marsh, head nurse, grade 7
delete t emp/001
commit t at 2015-12-31
