# snapheap

A heap that holds a freed block only while some snapshot taken during its life remains.
