// Package scripture finds scripture references in parish notices, and rewrites them in one
// consistent style. It calls the Stet library in lib/ through cgo.
package scripture

// #cgo LDFLAGS: ${SRCDIR}/lib/libscripture.a
// #include <stdlib.h>
// #include "lib/scripture.h"
import "C"

import (
	_ "embed"
	"errors"
	"fmt"
	"runtime"
	"strings"
	"sync"
	"unicode/utf8"
	"unsafe"
)

// Embedding the archive makes Go's build cache notice when it has been rebuilt.
//
//go:embed lib/libscripture.a
var _ string

var (
	ErrBadTable = errors.New("scripture: the table of books can't be used")
	ErrNotUTF8  = errors.New("scripture: the text isn't UTF-8")
	ErrClosed   = errors.New("scripture: the reader is closed")
)

// A Reader reads references to the books of one table. Goroutines may share it.
type Reader struct {
	// Calls hold this for reading, so that Close waits for them.
	mutex  sync.RWMutex
	heap   *C.scripture_Heap
	handle C.scripture_Reader
}

// NewReader copies the table. Close the Reader when it's no longer needed.
func NewReader(books []Book) (*Reader, error) {
	var pinner runtime.Pinner
	defer pinner.Unpin()
	table := lendBooks(&pinner, books)

	heap := newHeap()
	var result C.scripture_ReaderOrTableError
	err := try(func() C.scripture_TryStatus { return C.scripture_try_Reader_new(heap, table, &result) })
	if err != nil {
		err = fmt.Errorf("%w: %w", ErrBadTable, err)
	} else if result.kind == C.scripture_ReaderOrTableError_failed {
		err = copyTableError(heap, (*C.scripture_TableError)(unsafe.Pointer(&result.anon0)))
	}
	if err != nil {
		freeHeap(heap)
		return nil, err
	}
	return &Reader{heap: heap, handle: *(*C.scripture_Reader)(unsafe.Pointer(&result.anon0))}, nil
}

// Close frees the Reader, once the calls that are using it have ended.
func (r *Reader) Close() {
	r.mutex.Lock()
	defer r.mutex.Unlock()
	if r.heap != nil {
		freeHeap(r.heap)
		r.heap = nil
	}
}

// Find returns the references in the order that they stand in the text.
func (r *Reader) Find(text string) (references []Reference, err error) {
	err = r.read(text, func(heap *C.scripture_Heap, handle *C.scripture_Reader, text C.scripture_Str) error {
		var result C.scripture_ReferenceList
		err := try(func() C.scripture_TryStatus { return C.scripture_try_Reader_find(heap, handle, text, &result) })
		if err == nil {
			references, err = copyReferences(heap, &result)
		}
		return err
	})
	return references, err
}

// Rewrite puts each passage's citation in place of what was typed, and leaves the rest alone. The
// references' positions are in the text that was given.
func (r *Reader) Rewrite(text string) (rewritten string, references []Reference, err error) {
	err = r.read(text, func(heap *C.scripture_Heap, handle *C.scripture_Reader, text C.scripture_Str) error {
		var result C.scripture_Rewritten
		err := try(func() C.scripture_TryStatus { return C.scripture_try_Reader_rewrite(heap, handle, text, &result) })
		if err == nil {
			rewritten = copyText(&result.text)
			references, err = copyReferences(heap, &result.references)
		}
		return err
	})
	return rewritten, references, err
}

// read gives a call a heap of its own, so that one that stops takes nothing of the Reader's with it.
// The call has to copy its result before it returns.
func (r *Reader) read(text string, call func(*C.scripture_Heap, *C.scripture_Reader, C.scripture_Str) error) error {
	if !utf8.ValidString(text) {
		return ErrNotUTF8
	}
	r.mutex.RLock()
	defer r.mutex.RUnlock()
	if r.heap == nil {
		return ErrClosed
	}

	heap := newHeap()
	defer freeHeap(heap)
	lent := C.scripture_Str{data: (*C.char)(unsafe.Pointer(unsafe.StringData(text))), size: C.size_t(len(text))}
	return call(heap, &r.handle, lent)
}

// try turns a call that stopped into an error. The reason is kept by the thread that made the call.
func try(call func() C.scripture_TryStatus) error {
	runtime.LockOSThread()
	defer runtime.UnlockOSThread()
	if call() != C.scripture_RETURNED {
		return fmt.Errorf("scripture: the call stopped: %s", C.GoString(C.scripture_stopped()))
	}
	return nil
}

// The library keeps pointers to a heap, so it can't be in Go's memory.
func newHeap() *C.scripture_Heap {
	heap := (*C.scripture_Heap)(C.malloc(C.sizeof_scripture_Heap))
	*heap = C.scripture_Heap{}
	return heap
}

func freeHeap(heap *C.scripture_Heap) {
	C.scripture_free_heap(heap)
	C.free(unsafe.Pointer(heap))
}

var reasons = map[C.uint8_t]Reason{
	C.scripture_Problem_ambiguous_book:    AmbiguousBook,
	C.scripture_Problem_ambiguous_numbers: AmbiguousNumbers,
	C.scripture_Problem_ambiguous_title:   AmbiguousTitle,
	C.scripture_Problem_doubtful:          Doubtful,
	C.scripture_Problem_no_such_chapter:   NoSuchChapter,
	C.scripture_Problem_no_such_verse:     NoSuchVerse,
	C.scripture_Problem_backwards:         Backwards,
	C.scripture_Problem_open_ended:        OpenEnded,
	C.scripture_Problem_choice_of_verses:  ChoiceOfVerses,
	C.scripture_Problem_unreadable:        Unreadable,
	C.scripture_Problem_unsafe_to_rewrite: UnsafeToRewrite,
}

func lendBooks(pinner *runtime.Pinner, books []Book) C.scripture_BookSlice {
	lent := make([]C.scripture_Book, len(books))
	for i, book := range books {
		var aliases []C.scripture_Text
		for _, alias := range book.Aliases {
			aliases = append(aliases, lendText(pinner, alias))
		}
		var lengths []C.int64_t
		for _, length := range book.ChapterLengths {
			lengths = append(lengths, C.int64_t(length))
		}
		lent[i].name = lendText(pinner, book.Name)
		lent[i].aliases.data, lent[i].aliases.size = pin(pinner, aliases)
		lent[i].chapter_lengths.data, lent[i].chapter_lengths.size = pin(pinner, lengths)
		lent[i].numbering = lendText(pinner, string(book.Numbering))
	}
	data, size := pin(pinner, lent)
	return C.scripture_BookSlice{data: data, size: size}
}

func lendText(pinner *runtime.Pinner, text string) C.scripture_Text {
	data, size := pin(pinner, []byte(text))
	return C.scripture_Text{data: (*C.char)(unsafe.Pointer(data)), size: size}
}

func pin[T any](pinner *runtime.Pinner, items []T) (*T, C.size_t) {
	if len(items) == 0 {
		return nil, 0
	}
	pinner.Pin(&items[0])
	return &items[0], C.size_t(len(items))
}

// view takes the pointer's address, since an empty list's pointer may be one that Go mustn't hold.
func view[T any](data **T, size C.size_t) []T {
	if size == 0 {
		return nil
	}
	return unsafe.Slice(*data, size)
}

func copyText(text *C.scripture_Text) string {
	if text.size == 0 {
		return ""
	}
	return strings.Clone(unsafe.String((*byte)(unsafe.Pointer(text.data)), text.size))
}

func copyReferences(heap *C.scripture_Heap, list *C.scripture_ReferenceList) ([]Reference, error) {
	items := view(&list.data, list.size)
	references := make([]Reference, len(items))
	for i := range items {
		references[i] = Reference{Start: int(items[i].start), End: int(items[i].end)}
		held := unsafe.Pointer(&items[i].outcome.anon0)
		if items[i].outcome.kind == C.scripture_Outcome_passage {
			references[i].Passage = copyPassage((*C.scripture_Passage)(held))
			continue
		}
		flag, err := copyFlag(heap, (*C.scripture_Problem)(held))
		if err != nil {
			return nil, err
		}
		references[i].Flag = flag
	}
	return references, nil
}

func copyPassage(passage *C.scripture_Passage) *Passage {
	items := view(&passage.ranges.data, passage.ranges.size)
	ranges := make([]Range, len(items))
	for i := range items {
		ranges[i] = Range{
			First:    copyVerse(&items[i].first),
			Last:     copyVerse(&items[i].last),
			Optional: bool(items[i].is_optional),
		}
	}
	copied := &Passage{Book: int(passage.book), Ranges: ranges, Citation: copyText(&passage.citation)}
	if passage.other_number.is_some {
		copied.OtherNumber = int(passage.other_number.value)
	}
	return copied
}

func copyVerse(verse *C.scripture_Verse) Verse {
	return Verse{Chapter: int(verse.chapter), Number: int(verse.number), Parts: copyText(&verse.parts)}
}

func copyFlag(heap *C.scripture_Heap, problem *C.scripture_Problem) (*Flag, error) {
	var message C.scripture_Text
	err := try(func() C.scripture_TryStatus { return C.scripture_try_problem_message(heap, problem, &message) })
	if err != nil {
		return nil, err
	}

	flag := &Flag{Reason: reasons[problem.kind], Message: copyText(&message)}
	if flag.Reason == AmbiguousBook {
		list := (*C.scripture_TextList)(unsafe.Pointer(&problem.anon0))
		names := view(&list.data, list.size)
		for i := range names {
			flag.Books = append(flag.Books, copyText(&names[i]))
		}
	}
	return flag, nil
}

func copyTableError(heap *C.scripture_Heap, failure *C.scripture_TableError) error {
	var message C.scripture_Text
	err := try(func() C.scripture_TryStatus { return C.scripture_try_table_error_message(heap, failure, &message) })
	if err != nil {
		return err
	}
	return fmt.Errorf("%w: %s", ErrBadTable, copyText(&message))
}
