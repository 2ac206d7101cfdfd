§Òf„ÂV+ŽùW«Q/•œÊK¹ñÙGømþ‡¡GÖÞúb‚