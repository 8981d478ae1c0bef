echo hi
main