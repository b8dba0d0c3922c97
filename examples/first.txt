begin t
put t emp/1 Ada Quill, clerk
put t emp/2 Bram Oake, driver
commit t at 1979-04-02

begin t
put t emp/1 Ada Quill, manager
put t emp/2 Bram Oake, foreman
commit t at 1984-01-01

begin t
delete t emp/2
commit t at 1989-09-30
